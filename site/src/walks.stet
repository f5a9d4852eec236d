// The collectors' walks between the staff building and their booths, which can be partly by tunnel.
// A booth stands on the island to its lane's left, so a walk from the right crosses the collector's
// own lane.
import ./plan { Access, Marker, Shift }

// Where a walk begins. `edge` counts the lanes to its left, as a booth's number does.
pub data Start { edge: Int, is_stairs: Bool = false }

// `crossed` lists the live lanes on the way to `booth`, and `trips` counts round trips in a shift.
pub data Walk { key booth: Int, start: Start, crossed: List<Int>, trips: Int }

// A round trip crosses each lane twice.
pub fn Walk.crossings(self) -> Int { 2 * @trips * @crossed.size }

// The walk is over the lanes in `left()..right()`, open or closed.
fn Walk.left(self) -> Int { min(@start.edge, @booth) }
fn Walk.right(self) -> Int { max(@start.edge, @booth) }
pub fn Walk.length(self) -> Int { @right() - @left() }
pub fn Walk.goes_left(self) -> Bool { @booth < @start.edge }

// Everyone takes breaks, and those in cash booths make cash drops too.
spec fn trips_from(marker: Marker, shift: Shift) -> Int {
  match marker {
    :cash => shift.breaks + shift.cash_drops
    :card => shift.breaks
    :tag | :closed => 0
  }
}

spec fn door_of(layout: [Marker], access: Access) -> Int {
  match access.building {
    :left => 0
    :right => layout.size
  }
}

// The edges at which a collector can come onto the plaza.
pub spec fn ways_in(layout: [Marker], access: Access) -> [Int] {
  [door_of(layout, access)] + access.stairs
}

pub spec fn open_between(layout: [Marker], one: Int, other: Int) -> [Int] {
  range_list(min(one, other), max(one, other)).filter(lane => layout.get(lane) != :closed)
}

// Whether this way to the booth is at least as good as the one from that edge.
spec fn Start.beats(self, layout: [Marker], booth: Int, edge: Int, is_stairs: Bool) -> Bool {
  live_lanes_saved =
    open_between(layout, edge, booth).size - open_between(layout, @edge, booth).size
  lanes_saved = (edge - booth).abs() - (@edge - booth).abs()
  if live_lanes_saved != 0 { return live_lanes_saved > 0 }
  if lanes_saved != 0 { return lanes_saved > 0 }
  not @is_stairs or (is_stairs and @edge <= edge)
}

spec fn Walk.is_best(self, layout: [Marker], access: Access) -> Bool {
  door = door_of(layout, access)
  (if @start.is_stairs { access.stairs.has(@start.edge) } else { @start.edge == door })
    and @crossed == open_between(layout, @start.edge, @booth)
    and @start.beats(layout, @booth, door, false)
    and every edge in access.stairs { @start.beats(layout, @booth, edge, true) }
}

// Whether there's one walk to each cash or card booth, over just the open lanes on the best way.
pub spec fn are_right(walks: [Walk], layout: [Marker], shift: Shift, access: Access) -> Bool {
  booths = range_list(0, layout.size).filter(lane => layout[lane] is :cash | :card)
  walks.map(it => it.booth) == booths and every walk in walks {
    0 <= walk.booth < layout.size
      and walk.is_best(layout, access)
      and walk.trips == trips_from(layout[walk.booth], shift)
  }
}

// The total measures each place by the open lanes to its left, so closed lanes have no width.
spec fn open_before(layout: [Marker], edge: Int) -> Int {
  layout[..edge.clamp(0, layout.size)].count(it => it != :closed)
}

// The building's door and the stairs, by that measure.
spec fn entrances(layout: [Marker], access: Access) -> [Int] {
  ways_in(layout, access).map(it => open_before(layout, it))
}

spec fn distance_to_nearest(places: [Int], place: Int) -> Int {
  claim result >= 0 and every one in places { result <= (one - place).abs() }
  claim places.is_empty() or any one in places { result == (one - place).abs() }

  last = places.last() else return 0
  distance = (last - place).abs()
  if places.size == 1 { return distance }
  min(distance, distance_to_nearest(places[..places.size - 1], place))
}

spec fn crossings_from(places: [Int], layout: [Marker], shift: Shift) -> Int {
  claim result >= 0

  last = layout.last() else return 0
  others = layout[..layout.size - 1]
  crossings_from(places, others, shift)
    + 2 * trips_from(last, shift) * distance_to_nearest(places, others.count(it => it != :closed))
}

// Everyone's crossings in a shift, worked out from the plan alone.
pub spec fn total_crossings(layout: [Marker], shift: Shift, access: Access) -> Int {
  claim result >= 0

  crossings_from(entrances(layout, access), layout, shift)
}

// The total is what it would be if the closed lanes weren't there at all.
pub proof fn closed_lanes_add_no_crossings(layout: [Marker], shift: Shift, access: Access) {
  spec open = layout.filter(it => it != :closed)
  claim total_crossings(layout, shift, access)
    == crossings_from(entrances(layout, access), open, shift)

  // Stairs go by their lanes' numbers, which removing lanes would change.
  claim if access.stairs.is_empty() {
    total_crossings(layout, shift, access) == total_crossings(open, shift, access)
  }

  closed_lanes_have_no_width(entrances(layout, access), layout, shift)
  prove if access.stairs.is_empty() {
    identical(entrances(open, access), entrances(layout, access))
  }
}

proof fn closed_lanes_have_no_width(places: [Int], layout: [Marker], shift: Shift) {
  claim crossings_from(places, layout, shift)
    == crossings_from(places, layout.filter(it => it != :closed), shift)

  if layout.size > 0 {
    closed_lanes_have_no_width(places, layout[..layout.size - 1], shift)
  }
}

proof fn open_lanes_are_the_distance(layout: [Marker], one: Int, other: Int) {
  require 0 <= one <= layout.size, 0 <= other <= layout.size
  decreases (one - other).abs()
  claim open_between(layout, one, other).size
    == open_before(layout, max(one, other)) - open_before(layout, min(one, other))

  if one != other {
    open_lanes_are_the_distance(layout, min(one, other), max(one, other) - 1)
  }
}

// This ties the walks that are drawn to the total, which is defined without them.
proof fn best_walk_is_from_the_nearest(walk: Walk, layout: [Marker], access: Access) {
  require 0 <= walk.booth < layout.size, walk.is_best(layout, access)
  require every edge in access.stairs { 0 <= edge <= layout.size }
  claim walk.crossed.size
    == distance_to_nearest(entrances(layout, access), open_before(layout, walk.booth))

  prove every edge in ways_in(layout, access) {
    open_between(layout, edge, walk.booth).size
      == (open_before(layout, edge) - open_before(layout, walk.booth)).abs()
  } by {
    open_lanes_are_the_distance(layout, edge, walk.booth)
  }

  prove every edge in ways_in(layout, access) {
    walk.crossed.size <= open_between(layout, edge, walk.booth).size
  }

  prove ways_in(layout, access).has(walk.start.edge)
}

proof fn more_entrances_are_no_worse(fewer: [Int], more: [Int], layout: [Marker], shift: Shift) {
  require not fewer.is_empty(), every place in fewer { more.has(place) }
  claim crossings_from(more, layout, shift) <= crossings_from(fewer, layout, shift)

  if layout.size > 0 {
    others = layout[..layout.size - 1]
    more_entrances_are_no_worse(fewer, more, others, shift)
    place = others.count(it => it != :closed)
    prove distance_to_nearest(more, place) <= distance_to_nearest(fewer, place)
  }
}

// Adding stairs never adds a crossing.
pub proof fn stairs_add_no_crossings(
  layout: [Marker],
  shift: Shift,
  before: Access,
  after: Access,
) {
  require before.building == after.building, every lane in before.stairs { after.stairs.has(lane) }
  claim total_crossings(layout, shift, after) <= total_crossings(layout, shift, before)

  more_entrances_are_no_worse(entrances(layout, before), entrances(layout, after), layout, shift)
}

// Whether `after` is `before` with some of its lanes closed.
pub spec fn only_closes(before: [Marker], after: [Marker]) -> Bool {
  after.size == before.size
    and every lane, marker in after { marker == before[lane] or marker == :closed }
}

// These three build up to the rule below, from two edges to one walk and then to the first booths.
proof fn closing_brings_edges_nearer(before: [Marker], after: [Marker], one: Int, other: Int) {
  require only_closes(before, after), one <= other
  decreases other - one
  claim 0
    <= open_before(after, other) - open_before(after, one)
    <= open_before(before, other) - open_before(before, one)

  if one < other { closing_brings_edges_nearer(before, after, one, other - 1) }
}

proof fn closing_lengthens_no_walk(before: [Marker], after: [Marker], access: Access, booth: Int) {
  require only_closes(before, after)
  claim distance_to_nearest(entrances(after, access), open_before(after, booth))
    <= distance_to_nearest(entrances(before, access), open_before(before, booth))

  prove every edge in ways_in(before, access) {
    (open_before(after, edge) - open_before(after, booth)).abs()
      <= (open_before(before, edge) - open_before(before, booth)).abs()
  } by {
    closing_brings_edges_nearer(before, after, min(edge, booth), max(edge, booth))
  }
}

proof fn closing_adds_none_up_to(
  before: [Marker],
  after: [Marker],
  shift: Shift,
  access: Access,
  end: Int,
) {
  require only_closes(before, after), 0 <= end <= before.size
  claim crossings_from(entrances(after, access), after[..end], shift)
    <= crossings_from(entrances(before, access), before[..end], shift)

  if end > 0 {
    closing_adds_none_up_to(before, after, shift, access, end - 1)
    closing_lengthens_no_walk(before, after, access, end - 1)
  }
}

// Closing lanes never adds a crossing.
pub proof fn closing_adds_no_crossings(
  before: [Marker],
  after: [Marker],
  shift: Shift,
  access: Access,
) {
  require only_closes(before, after)
  claim total_crossings(after, shift, access) <= total_crossings(before, shift, access)

  closing_adds_none_up_to(before, after, shift, access, before.size)
}

fn live_lanes(layout: [Marker], start: Start, booth: Int) -> List<Int> {
  require 0 <= start.edge <= layout.size, 0 <= booth < layout.size
  spec left = min(start.edge, booth)
  spec right = max(start.edge, booth)
  claim result == open_between(layout, start.edge, booth)
  claim result.size == layout[left..right].count(it => it != :closed)
  claim every lane in result { left <= lane < right and layout[lane] != :closed }
  claim every i in 1..result.size { result[i - 1] < result[i] }

  var lanes = List<Int>()
  for lane in min(start.edge, booth)..max(start.edge, booth) {
    if layout[lane] != :closed { lanes.push(lane) }
  }

  lanes
}

fn building_start(layout: [Marker], access: Access) -> Start {
  Start { edge: if access.building == :left { 0 } else { layout.size } }
}

// All the lanes, in order of how far their islands are from the building or any stairs.
pub fn nearest_first(layout: [Marker], access: Access) -> List<Int> {
  edges = access.stairs + [building_start(layout, access).edge]
  lanes: List<Int> = List.filled_by(layout.size, lane => lane)
  lanes.sorted_by(
    lane => edges.map(it => (it - lane).abs()).min() else panic("the building is missing")
  )
}

fn best_walk(layout: [Marker], access: Access, booth: Int, trips: Int) -> Walk {
  require 0 <= booth < layout.size, access.stairs.all(it => 0 <= it < layout.size)
  claim result.booth == booth and result.trips == trips and result.is_best(layout, access)
  claim 0 <= result.start.edge <= layout.size
  claim result.crossed.size == layout[result.left()..result.right()].count(it => it != :closed)
  claim every lane in result.crossed {
    result.left() <= lane < result.right() and layout[lane] != :closed
  }

  claim every i in 1..result.crossed.size { result.crossed[i - 1] < result.crossed[i] }

  var best = building_start(layout, access)
  for i, edge in access.stairs {
    invariant if best.is_stairs {
      access.stairs[..i].has(best.edge)
    } else {
      best.edge == door_of(layout, access)
    }

    invariant best.beats(layout, booth, door_of(layout, access), false)

    stairs = Start { edge, is_stairs: true }

    // Stairs are in order, so a tie stays with the building, or else with those further left.
    prove every other in access.stairs[..i] { other < edge }
    if effort(layout, stairs, booth) < effort(layout, best, booth) { best = stairs }
  }

  Walk { booth, start: best, crossed: live_lanes(layout, best, booth), trips }
}

// The live lanes on the way, and then all the lanes.
fn effort(layout: [Marker], start: Start, booth: Int) -> (Int, Int) {
  (live_lanes(layout, start, booth).size, (start.edge - booth).abs())
}

pub fn to_booths(layout: [Marker], shift: Shift, access: Access) -> List<Walk> {
  // Each staffed booth has one walk, and there are no others.
  claim result.size == layout.count(it => it.is_staffed)
  claim every walk in result {
    0 <= walk.booth < layout.size and layout[walk.booth].is_staffed
  }

  claim every i in 1..result.size { result[i - 1].booth < result[i].booth }

  // A closed lane is never a live crossing, and no open lane on the way is overlooked.
  claim every walk in result {
    every lane in walk.crossed {
      walk.left() <= lane < walk.right() and layout[lane] != :closed
    }
  }

  claim every walk in result {
    walk.crossed.size == layout[walk.left()..walk.right()].count(it => it != :closed)
  }

  claim every walk in result {
    every i in 1..walk.crossed.size { walk.crossed[i - 1] < walk.crossed[i] }
  }

  claim are_right(result, layout, shift, access)
  claim result.sum(it => 2 * it.trips * it.crossed.size) == total_crossings(layout, shift, access)

  var walks = List<Walk>()
  for booth, marker in layout {
    invariant every walk in walks {
      0 <= walk.start.edge <= layout.size and 0 <= walk.booth < booth
    }

    invariant walks.sum(it => 2 * it.trips * it.crossed.size)
      == crossings_from(entrances(layout, access), layout[..booth], shift)

    if marker.is_staffed {
      trips = shift.breaks + (if marker == :cash { shift.cash_drops } else { 0 })
      walk = best_walk(layout, access, booth, trips)
      proof best_walk_is_from_the_nearest(walk, layout, access)
      walks.push(walk)
    }
  }

  walks
}

// The walk with the most crossings in a shift, or none if nobody crosses a live lane. A tie goes to
// the longer walk, and then to the higher lane.
pub fn riskiest(walks: [Walk]) -> Walk? {
  claim match result {
    some(worst) => walks.has(worst) and walks.all(it => it.crossings() <= worst.crossings())
    none => walks.all(it => it.crossings() <= 0)
  }

  claim if result is some(worst) {
    walks.all(it => it.trips * it.crossed.size <= worst.trips * worst.crossed.size)
  }

  claim if result is some(worst) { worst.trips > 0 and not worst.crossed.is_empty() }
  claim if result is some(worst) {
    every other in walks {
      if other.crossings() == worst.crossings() {
        other.length() < worst.length()
          or (other.length() == worst.length() and other.booth <= worst.booth)
      }
    }
  }

  worst = try walks.max_by(it => (it.crossings(), it.length(), it.booth))
  if worst.crossings() > 0 { worst } else { none }
}
