// The collectors' walks between the staff building and their booths. A booth stands on the
// building's side of its lane, so nobody crosses their own lane.
import ./plan { Marker, Shift }

// `crossed` lists the live lanes on the way to `booth`, and `trips` counts round trips in a shift.
pub data Walk { key booth: Int, crossed: List<Int>, trips: Int }

// A round trip crosses each lane twice.
pub fn Walk.crossings(self) -> Int { 2 * @trips * @crossed.size }

pub fn to_booths(layout: [Marker], shift: Shift) -> List<Walk> {
  // Each staffed booth has one walk, and there are no others.
  claim result.size == layout.count(it => it.is_staffed)
  claim every walk in result {
    0 <= walk.booth < layout.size and layout[walk.booth].is_staffed
  }

  claim every i in 1..result.size { result[i - 1].booth < result[i].booth }

  // A closed lane is never a live crossing, and no open lane on the way is overlooked.
  claim every walk in result {
    every lane in walk.crossed { 0 <= lane < walk.booth and layout[lane] != :closed }
  }

  claim every walk in result {
    walk.crossed.size == layout[..walk.booth].count(it => it != :closed)
  }

  claim every walk in result {
    every i in 1..walk.crossed.size { walk.crossed[i - 1] < walk.crossed[i] }
  }

  var walks = List<Walk>()
  var live_lanes = List<Int>()
  for lane, marker in layout {
    if marker.is_staffed {
      trips = shift.breaks + (if marker == :cash { shift.cash_drops } else { 0 })
      walks.push(Walk { booth: lane, crossed: live_lanes, trips })
    }

    if marker != :closed { live_lanes.push(lane) }
  }

  walks
}

// The walk with the most crossings in a shift, or none if nobody crosses a live lane. A tie goes to
// the longer walk.
pub fn riskiest(walks: [Walk]) -> Walk? {
  claim match result {
    some(worst) => walks.has(worst) and walks.all(it => it.crossings() <= worst.crossings())
    none => walks.all(it => it.crossings() <= 0)
  }

  worst = try walks.max_by(it => (it.crossings(), it.booth))
  if worst.crossings() > 0 { worst } else { none }
}
