// What a plan's crossings come to, and what can never add to them. Only proofs read this file. It
// measures each booth's distance from the nearest entrance, and makes no walks.
import ./plan { Access, Marker, Shift }
import ./walks { Walk }
import ./ways

// The total measures each place by the open lanes to its left, so closed lanes have no width.
pub spec fn open_before(layout: [Marker], edge: Int) -> Int {
  layout[..edge.clamp(0, layout.size)].count(it => it != :closed)
}

// The building's door and the stairs, by that measure.
pub spec fn entrances(layout: [Marker], access: Access) -> [Int] {
  ways.edges_in(layout, access).map(it => open_before(layout, it))
}

pub spec fn distance_to_nearest(places: [Int], place: Int) -> Int {
  claim result >= 0 and every one in places { result <= (one - place).abs() }
  claim places.is_empty() or any one in places { result == (one - place).abs() }

  last = places.last() else return 0
  distance = (last - place).abs()
  if places.size == 1 { return distance }
  min(distance, distance_to_nearest(places[..places.size - 1], place))
}

pub spec fn crossings_from(places: [Int], layout: [Marker], shift: Shift) -> Int {
  claim result >= 0

  last = layout.last() else return 0
  others = layout[..layout.size - 1]
  crossings_from(places, others, shift)
    + 2 * ways.trips_from(last, shift)
      * distance_to_nearest(places, others.count(it => it != :closed))
}

// Everyone's crossings in a shift, worked out from the plan alone.
pub spec fn total_crossings(layout: [Marker], shift: Shift, access: Access) -> Int {
  claim result >= 0

  crossings_from(entrances(layout, access), layout, shift)
}

// The total is what it would be if the closed lanes weren't there at all.
pub proof fn closed_lanes_add_no_crossings(layout: [Marker], shift: Shift, access: Access) {
  spec open = layout.filter(it => it != :closed)
  claim total_crossings(layout, shift, access)
    == crossings_from(entrances(layout, access), open, shift)

  // Stairs go by their lanes' numbers, which removing lanes would change.
  claim if access.stairs.is_empty() {
    total_crossings(layout, shift, access) == total_crossings(open, shift, access)
  }

  closed_lanes_have_no_width(entrances(layout, access), layout, shift)
  prove if access.stairs.is_empty() {
    identical(entrances(open, access), entrances(layout, access))
  }
}

proof fn closed_lanes_have_no_width(places: [Int], layout: [Marker], shift: Shift) {
  claim crossings_from(places, layout, shift)
    == crossings_from(places, layout.filter(it => it != :closed), shift)

  if layout.size > 0 {
    closed_lanes_have_no_width(places, layout[..layout.size - 1], shift)
  }
}

proof fn open_lanes_are_the_distance(layout: [Marker], one: Int, other: Int) {
  require 0 <= one <= layout.size, 0 <= other <= layout.size
  decreases (one - other).abs()
  claim ways.open_between(layout, one, other).size
    == open_before(layout, max(one, other)) - open_before(layout, min(one, other))

  if one != other {
    open_lanes_are_the_distance(layout, min(one, other), max(one, other) - 1)
  }
}

// This ties the walks that are drawn to the total, which is defined without them.
pub proof fn best_walk_is_from_the_nearest(walk: Walk, layout: [Marker], access: Access) {
  require 0 <= walk.booth < layout.size, ways.is_best(walk, layout, access)
  require every edge in access.stairs { 0 <= edge <= layout.size }
  claim walk.crossed.size
    == distance_to_nearest(entrances(layout, access), open_before(layout, walk.booth))

  prove every edge in ways.edges_in(layout, access) {
    ways.open_between(layout, edge, walk.booth).size
      == (open_before(layout, edge) - open_before(layout, walk.booth)).abs()
  } by {
    open_lanes_are_the_distance(layout, edge, walk.booth)
  }

  prove every edge in ways.edges_in(layout, access) {
    walk.crossed.size <= ways.open_between(layout, edge, walk.booth).size
  }

  prove ways.edges_in(layout, access).has(walk.start.edge)
}

proof fn more_entrances_are_no_worse(fewer: [Int], more: [Int], layout: [Marker], shift: Shift) {
  require not fewer.is_empty(), every place in fewer { more.has(place) }
  claim crossings_from(more, layout, shift) <= crossings_from(fewer, layout, shift)

  if layout.size > 0 {
    others = layout[..layout.size - 1]
    more_entrances_are_no_worse(fewer, more, others, shift)
    place = others.count(it => it != :closed)
    prove distance_to_nearest(more, place) <= distance_to_nearest(fewer, place)
  }
}

// Adding stairs never adds a crossing.
pub proof fn stairs_add_no_crossings(
  layout: [Marker],
  shift: Shift,
  before: Access,
  after: Access,
) {
  require before.building == after.building, every lane in before.stairs { after.stairs.has(lane) }
  claim total_crossings(layout, shift, after) <= total_crossings(layout, shift, before)

  more_entrances_are_no_worse(entrances(layout, before), entrances(layout, after), layout, shift)
}

// Whether `after` is `before` with some of its lanes closed.
pub spec fn only_closes(before: [Marker], after: [Marker]) -> Bool {
  after.size == before.size
    and every lane, marker in after { marker == before[lane] or marker == :closed }
}

// These three build up to the rule below, from two edges to one walk and then to the first booths.
proof fn closing_brings_edges_nearer(before: [Marker], after: [Marker], one: Int, other: Int) {
  require only_closes(before, after), one <= other
  decreases other - one
  claim 0
    <= open_before(after, other) - open_before(after, one)
    <= open_before(before, other) - open_before(before, one)

  if one < other { closing_brings_edges_nearer(before, after, one, other - 1) }
}

proof fn closing_lengthens_no_walk(before: [Marker], after: [Marker], access: Access, booth: Int) {
  require only_closes(before, after)
  claim distance_to_nearest(entrances(after, access), open_before(after, booth))
    <= distance_to_nearest(entrances(before, access), open_before(before, booth))

  prove every edge in ways.edges_in(before, access) {
    (open_before(after, edge) - open_before(after, booth)).abs()
      <= (open_before(before, edge) - open_before(before, booth)).abs()
  } by {
    closing_brings_edges_nearer(before, after, min(edge, booth), max(edge, booth))
  }
}

proof fn closing_adds_none_up_to(
  before: [Marker],
  after: [Marker],
  shift: Shift,
  access: Access,
  end: Int,
) {
  require only_closes(before, after), 0 <= end <= before.size
  claim crossings_from(entrances(after, access), after[..end], shift)
    <= crossings_from(entrances(before, access), before[..end], shift)

  if end > 0 {
    closing_adds_none_up_to(before, after, shift, access, end - 1)
    closing_lengthens_no_walk(before, after, access, end - 1)
  }
}

// Closing lanes never adds a crossing.
pub proof fn closing_adds_no_crossings(
  before: [Marker],
  after: [Marker],
  shift: Shift,
  access: Access,
) {
  require only_closes(before, after)
  claim total_crossings(after, shift, access) <= total_crossings(before, shift, access)

  closing_adds_none_up_to(before, after, shift, access, before.size)
}
