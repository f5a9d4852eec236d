// Some of a plaza's lanes. They're kept in order, so two sets of the same lanes are always equal.
pub type LaneSet = List<Int> where every i in 1..it.size { it[i - 1] < it[i] }

pub fn below(lanes: LaneSet, limit: Int) -> LaneSet {
  claim every lane: Int { result.has(lane) == (lanes.has(lane) and lane < limit) }
  claim never panics

  lanes.filter(it => it < limit)
}

// The lanes of `low` that are below the limit, and those of `high` from there on.
pub fn spliced(low: LaneSet, limit: Int, high: LaneSet) -> LaneSet {
  claim every lane: Int {
    result.has(lane) == (if lane < limit { low.has(lane) } else { high.has(lane) })
  }

  claim never panics

  below(low, limit) + high.filter(it => it >= limit)
}

pub proof fn are_equal_by_members(one: LaneSet, other: LaneSet) {
  claim (one == other) == every lane: Int { one.has(lane) == other.has(lane) }

  if every lane: Int { one.has(lane) == other.has(lane) } {
    same_members_sorted(one, other, (a, b) => a < b)
  }
}

// Puts one lane in, or takes it out.
pub fn setting(lanes: LaneSet, lane: Int, is_in: Bool) -> LaneSet {
  claim every other: Int {
    result.has(other) == (if other == lane { is_in } else { lanes.has(other) })
  }

  var changed = lanes.filter(it => it < lane)
  if is_in { changed.push(lane) }
  changed + lanes.filter(it => it > lane)
}
