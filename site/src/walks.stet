// The collectors' walks between the staff building and their booths, which can be partly by tunnel.
// A booth stands on the island to its lane's left, so a walk from the right crosses the collector's
// own lane.
import ./distances
import ./plan { Access, Marker, Shift }
import ./ways

// Where a walk begins. `edge` counts the lanes to its left, as a booth's number does.
pub data Start { edge: Int, is_stairs: Bool = false }

// `crossed` lists the live lanes on the way to `booth`, and `trips` counts round trips in a shift.
pub data Walk { key booth: Int, start: Start, crossed: List<Int>, trips: Int }

// A round trip crosses each lane twice.
pub fn Walk.crossings(self) -> Int { 2 * @trips * @crossed.size }

// How many lanes the walk goes over, open or closed.
pub fn Walk.length(self) -> Int {
  // `riskiest` shares this function with its claim about ties, so only this would catch a slip.
  claim result == max(@start.edge, @booth) - min(@start.edge, @booth)

  (@start.edge - @booth).abs()
}

pub fn Walk.goes_left(self) -> Bool { @booth < @start.edge }

pub fn to_booths(layout: [Marker], shift: Shift, access: Access) -> List<Walk> {
  // Each staffed booth has one walk, over just the open lanes on its best way.
  claim ways.are_right(result, layout, shift, access)
  claim result.sum(it => 2 * it.trips * it.crossed.size)
    == distances.total_crossings(layout, shift, access)

  var walks = List<Walk>()
  for booth, marker in layout {
    invariant walks.sum(it => 2 * it.trips * it.crossed.size)
      == distances.crossings_from(distances.entrances(layout, access), layout[..booth], shift)

    if marker.is_staffed {
      trips = shift.breaks + (if marker == :cash { shift.cash_drops } else { 0 })
      walk = best_walk(layout, access, booth, trips)
      proof distances.best_walk_is_from_the_nearest(walk, layout, access)
      walks.push(walk)
    }
  }

  walks
}

fn best_walk(layout: [Marker], access: Access, booth: Int, trips: Int) -> Walk {
  require 0 <= booth < layout.size, access.stairs.all(it => 0 <= it < layout.size)
  claim result.booth == booth and result.trips == trips and ways.is_best(result, layout, access)

  var best = building_start(layout, access)
  for i, edge in access.stairs {
    invariant if best.is_stairs {
      access.stairs[..i].has(best.edge)
    } else {
      best.edge == ways.door_of(layout, access)
    }

    invariant ways.beats(best, layout, booth, ways.door_of(layout, access), false)

    stairs = Start { edge, is_stairs: true }

    // Stairs are in order, so a tie stays with the building, or else with those further left.
    prove every other in access.stairs[..i] { other < edge }
    if effort(layout, stairs, booth) < effort(layout, best, booth) { best = stairs }
  }

  Walk { booth, start: best, crossed: live_lanes(layout, best, booth), trips }
}

pub fn building_start(layout: [Marker], access: Access) -> Start {
  Start { edge: if access.building == :left { 0 } else { layout.size } }
}

// The live lanes on the way, and then all the lanes.
fn effort(layout: [Marker], start: Start, booth: Int) -> (Int, Int) {
  (live_lanes(layout, start, booth).size, (start.edge - booth).abs())
}

fn live_lanes(layout: [Marker], start: Start, booth: Int) -> List<Int> {
  require 0 <= start.edge <= layout.size, 0 <= booth < layout.size
  claim result == ways.open_between(layout, start.edge, booth)

  var lanes = List<Int>()
  for lane in min(start.edge, booth)..max(start.edge, booth) {
    if layout[lane] != :closed { lanes.push(lane) }
  }

  lanes
}

// The walk with the most crossings in a shift, or none if nobody crosses a live lane. A tie goes to
// the longer walk, and then to the higher lane.
pub fn riskiest(walks: [Walk]) -> Walk? {
  claim match result {
    some(worst) => walks.has(worst) and walks.all(it => it.crossings() <= worst.crossings())
    none => walks.all(it => it.crossings() <= 0)
  }

  claim if result is some(worst) { worst.trips > 0 and not worst.crossed.is_empty() }
  claim if result is some(worst) {
    every other in walks {
      if other.crossings() == worst.crossings() {
        other.length() < worst.length()
          or (other.length() == worst.length() and other.booth <= worst.booth)
      }
    }
  }

  worst = try walks.max_by(it => (it.crossings(), it.length(), it.booth))
  if worst.crossings() > 0 { worst } else { none }
}
