// The collectors' walks between the staff building and their booths, which can be partly by tunnel.
// A booth stands on the island to its lane's left, so a walk from the right crosses the collector's
// own lane.
import ./plan { Access, Marker, Shift }

// Where a walk begins. `edge` counts the lanes to its left, as a booth's number does.
pub data Start { edge: Int, is_stairs: Bool = false }

// `crossed` lists the live lanes on the way to `booth`, and `trips` counts round trips in a shift.
pub data Walk { key booth: Int, start: Start, crossed: List<Int>, trips: Int }

// A round trip crosses each lane twice.
pub fn Walk.crossings(self) -> Int { 2 * @trips * @crossed.size }

// The walk is over the lanes in `left()..right()`, open or closed.
fn Walk.left(self) -> Int { min(@start.edge, @booth) }
fn Walk.right(self) -> Int { max(@start.edge, @booth) }
pub fn Walk.length(self) -> Int { @right() - @left() }
pub fn Walk.goes_left(self) -> Bool { @booth < @start.edge }

// Everyone takes breaks, and those in cash booths make cash drops too.
spec fn trips_from(marker: Marker, shift: Shift) -> Int {
  match marker {
    :cash => shift.breaks + shift.cash_drops
    :card => shift.breaks
    :tag | :closed => 0
  }
}

spec fn door_of(layout: [Marker], access: Access) -> Int {
  match access.building {
    :left => 0
    :right => layout.size
  }
}

// The edges at which a collector can come onto the plaza.
spec fn ways_in(layout: [Marker], access: Access) -> [Int] {
  [door_of(layout, access)] + access.stairs
}

spec fn open_between(layout: [Marker], one: Int, other: Int) -> [Int] {
  range_list(min(one, other), max(one, other)).filter(lane => layout[lane] != :closed)
}

// Whether the walk is at least as good as one from that edge, by the rules for a tie.
spec fn Walk.beats(self, layout: [Marker], edge: Int, is_stairs: Bool) -> Bool {
  live = open_between(layout, edge, @booth).size
  if @crossed.size != live { return @crossed.size < live }
  if @length() != (edge - @booth).abs() { return @length() < (edge - @booth).abs() }
  not @start.is_stairs or (is_stairs and @start.edge <= edge)
}

spec fn Walk.is_best(self, layout: [Marker], access: Access) -> Bool {
  door = door_of(layout, access)
  (if @start.is_stairs { access.stairs.has(@start.edge) } else { @start.edge == door })
    and @crossed == open_between(layout, @start.edge, @booth)
    and @beats(layout, door, false)
    and every edge in access.stairs { @beats(layout, edge, true) }
}

// Whether there's one walk to each cash or card booth, over just the open lanes on the best way.
pub spec fn are_right(walks: [Walk], layout: [Marker], shift: Shift, access: Access) -> Bool {
  booths = range_list(0, layout.size).filter(lane => layout[lane] is :cash | :card)
  walks.map(it => it.booth) == booths and every walk in walks {
    0 <= walk.booth < layout.size
      and walk.is_best(layout, access)
      and walk.trips == trips_from(layout[walk.booth], shift)
  }
}

// The total measures each place by the open lanes to its left, so closed lanes have no width.
spec fn open_before(layout: [Marker], edge: Int) -> Int {
  layout[..edge.clamp(0, layout.size)].count(it => it != :closed)
}

spec fn distance_to_nearest(places: [Int], place: Int) -> Int {
  places.map(it => (it - place).abs()).min() else 0
}

spec fn crossings_from(places: [Int], layout: [Marker], shift: Shift) -> Int {
  claim result >= 0

  last = layout.last() else return 0
  others = layout[..layout.size - 1]
  crossings_from(places, others, shift)
    + 2 * trips_from(last, shift) * distance_to_nearest(places, others.count(it => it != :closed))
}

// Everyone's crossings in a shift, worked out from the plan alone.
pub spec fn total_crossings(layout: [Marker], shift: Shift, access: Access) -> Int {
  claim result >= 0

  crossings_from(ways_in(layout, access).map(it => open_before(layout, it)), layout, shift)
}

// The total is what it would be if the closed lanes weren't there at all.
pub proof fn closed_lanes_add_no_crossings(places: [Int], layout: [Marker], shift: Shift) {
  claim crossings_from(places, layout, shift)
    == crossings_from(places, layout.filter(it => it != :closed), shift)

  if layout.size > 0 {
    closed_lanes_add_no_crossings(places, layout[..layout.size - 1], shift)
  }
}

fn live_lanes(layout: [Marker], start: Start, booth: Int) -> List<Int> {
  var lanes = List<Int>()
  for lane in min(start.edge, booth)..max(start.edge, booth) {
    if layout[lane] != :closed { lanes.push(lane) }
  }

  lanes
}

fn building_start(layout: [Marker], access: Access) -> Start {
  Start { edge: if access.building == :left { 0 } else { layout.size } }
}

// All the lanes, in order of how far their islands are from the building or any stairs.
pub fn nearest_first(layout: [Marker], access: Access) -> List<Int> {
  edges = access.stairs + [building_start(layout, access).edge]
  lanes: List<Int> = List.filled_by(layout.size, lane => lane)
  lanes.sorted_by(
    lane => edges.map(it => (it - lane).abs()).min() else panic("the building is missing")
  )
}

fn best_start(layout: [Marker], access: Access, booth: Int) -> Start {
  var best = building_start(layout, access)
  for edge in access.stairs {
    stairs = Start { edge, is_stairs: true }

    // Stairs are in order, so a tie stays with the building, or else with those further left.
    if effort(layout, stairs, booth) < effort(layout, best, booth) { best = stairs }
  }

  best
}

// The live lanes on the way, and then all the lanes.
fn effort(layout: [Marker], start: Start, booth: Int) -> (Int, Int) {
  (live_lanes(layout, start, booth).size, (start.edge - booth).abs())
}

pub fn to_booths(layout: [Marker], shift: Shift, access: Access) -> List<Walk> {
  // Each staffed booth has one walk, and there are no others.
  claim result.size == layout.count(it => it.is_staffed)
  claim every walk in result {
    0 <= walk.booth < layout.size and layout[walk.booth].is_staffed
  }

  claim every i in 1..result.size { result[i - 1].booth < result[i].booth }

  // A closed lane is never a live crossing, and no open lane on the way is overlooked.
  claim every walk in result {
    every lane in walk.crossed {
      walk.left() <= lane < walk.right() and layout[lane] != :closed
    }
  }

  claim every walk in result {
    walk.crossed.size == layout[walk.left()..walk.right()].count(it => it != :closed)
  }

  claim every walk in result {
    every i in 1..walk.crossed.size { walk.crossed[i - 1] < walk.crossed[i] }
  }

  claim are_right(result, layout, shift, access)
  claim result.sum(it => 2 * it.trips * it.crossed.size) == total_crossings(layout, shift, access)

  var walks = List<Walk>()
  for booth, marker in layout {
    if marker.is_staffed {
      start = best_start(layout, access, booth)
      trips = shift.breaks + (if marker == :cash { shift.cash_drops } else { 0 })
      walks.push(Walk { booth, start, crossed: live_lanes(layout, start, booth), trips })
    }
  }

  walks
}

// The walk with the most crossings in a shift, or none if nobody crosses a live lane. A tie goes to
// the longer walk, and then to the higher lane.
pub fn riskiest(walks: [Walk]) -> Walk? {
  claim match result {
    some(worst) => walks.has(worst) and walks.all(it => it.crossings() <= worst.crossings())
    none => walks.all(it => it.crossings() <= 0)
  }

  claim if result is some(worst) {
    walks.all(it => it.trips * it.crossed.size <= worst.trips * worst.crossed.size)
  }

  claim if result is some(worst) { worst.trips > 0 and not worst.crossed.is_empty() }

  worst = try walks.max_by(it => (it.crossings(), it.length(), it.booth))
  if worst.crossings() > 0 { worst } else { none }
}
