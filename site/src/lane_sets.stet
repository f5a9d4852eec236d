// Some of a plaza's lanes. They're kept in order, so two sets of the same lanes are always equal.
pub type LaneSet = List<Int> where every i in 1..it.size { it[i - 1] < it[i] }

pub fn below(lanes: LaneSet, limit: Int) -> LaneSet {
  claim every lane: Int { result.has(lane) == (lanes.has(lane) and lane < limit) }
  claim never panics

  lanes.filter(it => it < limit)
}

// Puts one lane in, or takes it out.
pub fn setting(lanes: LaneSet, lane: Int, is_in: Bool) -> LaneSet {
  claim every other: Int {
    result.has(other) == (if other == lane { is_in } else { lanes.has(other) })
  }

  var changed = lanes.filter(it => it < lane)
  if is_in { changed.push(lane) }
  changed + lanes.filter(it => it > lane)
}
