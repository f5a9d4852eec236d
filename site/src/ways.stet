// The way that each collector takes, as the page's small print tells it. Only proofs read this
// file. `walks` is proved to agree with it, so the two share no arithmetic.
import ./plan { Access, Marker, Shift }
import ./walks { Start, Walk }

// Everyone takes breaks, and those in cash booths make cash drops too.
pub spec fn trips_from(marker: Marker, shift: Shift) -> Int {
  match marker {
    :cash => shift.breaks + shift.cash_drops
    :card => shift.breaks
    :tag | :closed => 0
  }
}

pub spec fn door_of(layout: [Marker], access: Access) -> Int {
  match access.building {
    :left => 0
    :right => layout.size
  }
}

// The edges at which a collector can come onto the plaza.
pub spec fn edges_in(layout: [Marker], access: Access) -> [Int] {
  [door_of(layout, access)] + access.stairs
}

pub spec fn open_between(layout: [Marker], one: Int, other: Int) -> [Int] {
  range_list(min(one, other), max(one, other)).filter(lane => layout.get(lane) != :closed)
}

// Whether the way from `start` to the booth is at least as good as the one from that edge.
pub spec fn beats(start: Start, layout: [Marker], booth: Int, edge: Int, is_stairs: Bool) -> Bool {
  live_lanes_saved =
    open_between(layout, edge, booth).size - open_between(layout, start.edge, booth).size
  lanes_saved = (edge - booth).abs() - (start.edge - booth).abs()
  if live_lanes_saved != 0 { return live_lanes_saved > 0 }
  if lanes_saved != 0 { return lanes_saved > 0 }
  not start.is_stairs or (is_stairs and start.edge <= edge)
}

pub spec fn is_best(walk: Walk, layout: [Marker], access: Access) -> Bool {
  door = door_of(layout, access)
  (if walk.start.is_stairs { access.stairs.has(walk.start.edge) } else { walk.start.edge == door })
    and walk.crossed == open_between(layout, walk.start.edge, walk.booth)
    and beats(walk.start, layout, walk.booth, door, false)
    and every edge in access.stairs { beats(walk.start, layout, walk.booth, edge, true) }
}

// Whether there's one walk to each cash or card booth, over just the open lanes on the best way.
pub spec fn are_right(walks: [Walk], layout: [Marker], shift: Shift, access: Access) -> Bool {
  booths = range_list(0, layout.size).filter(lane => layout[lane] is :cash | :card)
  walks.map(it => it.booth) == booths and every walk in walks {
    0 <= walk.booth < layout.size
      and is_best(walk, layout, access)
      and walk.trips == trips_from(layout[walk.booth], shift)
  }
}
