// The collectors' walks between the staff building and their booths. A booth stands on the
// building's side of its lane, so nobody crosses their own lane.
import ./plan { Marker, Shift }

// `crossed` lists the live lanes on the way to `booth`, and `trips` counts round trips in a shift.
pub data Walk { key booth: Int, crossed: List<Int>, trips: Int }

// A round trip crosses each lane twice.
pub fn Walk.crossings(self) -> Int { 2 * @trips * @crossed.size }

// Everyone takes breaks, and those in cash booths make cash drops too.
spec fn trips_from(marker: Marker, shift: Shift) -> Int {
  match marker {
    :cash => shift.breaks + shift.cash_drops
    :card => shift.breaks
    :tag | :closed => 0
  }
}

// Whether there's one walk to each cash or card booth, over just the open lanes before it.
pub spec fn are_right(walks: [Walk], layout: [Marker], shift: Shift) -> Bool {
  booths = range_list(0, layout.size).filter(lane => layout[lane] is :cash | :card)
  walks.map(it => it.booth) == booths and every walk in walks {
    0 <= walk.booth < layout.size
      and walk.crossed == range_list(0, walk.booth).filter(lane => layout[lane] != :closed)
      and walk.trips == trips_from(layout[walk.booth], shift)
  }
}

// Everyone's crossings in a shift, worked out from the lanes alone.
pub spec fn total_crossings(layout: [Marker], shift: Shift) -> Int {
  claim result >= 0

  farthest = layout.last() else return 0
  nearer = layout[..layout.size - 1]
  total_crossings(nearer, shift)
    + 2 * trips_from(farthest, shift) * nearer.count(it => it != :closed)
}

// The total is what it would be if the closed lanes weren't there at all.
pub proof fn closed_lanes_add_no_crossings(layout: [Marker], shift: Shift) {
  claim total_crossings(layout, shift) == total_crossings(layout.filter(it => it != :closed), shift)

  if layout.size > 0 {
    closed_lanes_add_no_crossings(layout[..layout.size - 1], shift)
  }
}

pub fn to_booths(layout: [Marker], shift: Shift) -> List<Walk> {
  // Each staffed booth has one walk, and there are no others.
  claim result.size == layout.count(it => it.is_staffed)
  claim every walk in result {
    0 <= walk.booth < layout.size and layout[walk.booth].is_staffed
  }

  claim every i in 1..result.size { result[i - 1].booth < result[i].booth }

  // A closed lane is never a live crossing, and no open lane on the way is overlooked.
  claim every walk in result {
    every lane in walk.crossed { 0 <= lane < walk.booth and layout[lane] != :closed }
  }

  claim every walk in result {
    walk.crossed.size == layout[..walk.booth].count(it => it != :closed)
  }

  claim every walk in result {
    every i in 1..walk.crossed.size { walk.crossed[i - 1] < walk.crossed[i] }
  }

  claim are_right(result, layout, shift)
  claim result.sum(it => 2 * it.trips * it.crossed.size) == total_crossings(layout, shift)

  var walks = List<Walk>()
  var live_lanes = List<Int>()
  for lane, marker in layout {
    invariant live_lanes == range_list(0, lane).filter(it => layout[it] != :closed)
    invariant live_lanes.size == layout[..lane].count(it => it != :closed)
    invariant walks.map(it => it.booth)
      == range_list(0, lane).filter(it => layout[it] is :cash | :card)
    invariant walks.sum(it => 2 * it.trips * it.crossed.size)
      == total_crossings(layout[..lane], shift)

    if marker.is_staffed {
      trips = shift.breaks + (if marker == :cash { shift.cash_drops } else { 0 })
      walks.push(Walk { booth: lane, crossed: live_lanes, trips })
    }

    if marker != :closed { live_lanes.push(lane) }
  }

  walks
}

// The walk with the most crossings in a shift, or none if nobody crosses a live lane. A tie goes to
// the longer walk.
pub fn riskiest(walks: [Walk]) -> Walk? {
  claim match result {
    some(worst) => walks.has(worst) and walks.all(it => it.crossings() <= worst.crossings())
    none => walks.all(it => it.crossings() <= 0)
  }

  claim if result is some(worst) {
    walks.all(it => it.trips * it.crossed.size <= worst.trips * worst.crossed.size)
  }

  claim if result is some(worst) { worst.trips > 0 and not worst.crossed.is_empty() }

  worst = try walks.max_by(it => (it.crossings(), it.booth))
  if worst.crossings() > 0 { worst } else { none }
}
