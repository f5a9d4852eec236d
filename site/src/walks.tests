import ./plan { Layout, Side }

const shift = Shift { breaks: 3, cash_drops: 2 }
const on_left = Access {}
const on_right = Access { building: :right }

fn access_to(layout: [Marker], building: Side, has_stairs: [Bool]) -> Access {
  lanes: List<Int> = List.filled_by(layout.size, lane => lane)
  Access { building, stairs: lanes.filter(it => has_stairs.get(it) == true) }
}

test "collectors cross the open lanes before their booth, and only cash booths make drops" {
  walks = to_booths([:card, :closed, :tag, :cash, :card, :tag], shift, on_left)
  start = Start { edge: 0 }
  expect walks == [
    Walk { booth: 0, start, crossed: [], trips: 3 },
    Walk { booth: 3, start, crossed: [0, 2], trips: 5 },
    Walk { booth: 4, start, crossed: [0, 2, 3], trips: 3 },
  ]
  expect walks.map(it => it.crossings()) == [0, 20, 18]
  expect riskiest(walks)?.booth == 3
}

test "of two walks with as many crossings, the longer is the riskiest" {
  walks = to_booths([:tag, :cash, :card], Shift { breaks: 2, cash_drops: 2 }, on_left)
  expect walks.map(it => it.crossings()) == [8, 8]
  expect riskiest(walks)?.booth == 2
}

test "no walk is the riskiest if nobody crosses a live lane" {
  expect riskiest(to_booths([:closed, :cash, :tag], shift, on_left)) is none
  expect riskiest(to_booths([:tag, :tag], shift, on_left)) is none
}

test "closing a lane never adds to the crossings" (
  layout: List<Marker>,
  trips: Shift,
  building: Side,
  stairs: List<Bool>,
) {
  access = access_to(layout, building, stairs)
  before = to_booths(layout, trips, access).sum(it => it.crossings())
  for lane in 0..layout.size {
    var closed = copy layout
    closed[lane] = :closed
    expect to_booths(closed, trips, access).sum(it => it.crossings()) <= before
  }
}

test "a walk from the right crosses the collector's own lane too" {
  walks = to_booths([:card, :closed, :tag, :cash], shift, on_right)
  expect walks.map(it => it.crossed) == [[0, 2, 3], [3]]
}

test "from the right, the longer of two walks with as many crossings has the lower number" {
  walks = to_booths([:card, :cash], Shift { breaks: 2, cash_drops: 2 }, on_right)
  expect walks.map(it => it.crossings()) == [8, 8]
  expect riskiest(walks)?.booth == 0
}

const trial: List<Marker> = [:cash, :cash, :card, :closed, :cash, :card, :tag, :tag]

// Each walk's crossings, and the number of the lane whose stairs it uses, or 0 for the building.
fn ways_taken(layout: [Marker], access: Access) -> List<(Int, Int)> {
  to_booths(layout, shift, access)
    .map(it => (it.crossings(), if it.start.is_stairs { it.start.edge + 1 } else { 0 }))
}

test "each collector takes the way with the fewest live lanes, though another is shorter" {
  expect ways_taken(trial, Access { stairs: [5] }) == [(0, 0), (10, 0), (12, 0), (10, 6), (0, 6)]
  expect ways_taken([:closed, :closed, :closed, :cash, :tag, :card, :tag, :tag], Access {
    stairs: [4, 6],
  }) == [(0, 0), (6, 5)]
}

test "a tie goes to the fewest lanes, then to the building, then to the stairs further left" {
  expect ways_taken([:tag, :closed, :cash, :tag], Access { stairs: [3] }) == [(10, 4)]
  expect ways_taken([:cash, :tag], Access { stairs: [0] }) == [(0, 0)]
  expect ways_taken([:tag, :cash], Access { building: :right, stairs: [0] }) == [(10, 0)]
  expect ways_taken([:tag, :tag, :cash, :tag], Access { stairs: [1, 3] }) == [(10, 2)]
}

test "the walks agree with a collector who looks further and further from her booth" (
  layout: Layout,
  building: Side,
  stairs: List<Bool>,
) {
  access = access_to(layout, building, stairs)
  door = if building == :left { 0 } else { layout.size }
  for walk in to_booths(layout, shift, access) {
    var found = List<Start>()
    for reach in 0..=layout.size {
      edges = [walk.booth - reach, walk.booth + reach]
      if edges.has(door) { found.push(Start { edge: door }) }
      for edge in edges {
        if access.stairs.has(edge) { found.push(Start { edge, is_stairs: true }) }
      }
    }

    live_counts = found.map(
      start => layout[min(start.edge, walk.booth)..max(start.edge, walk.booth)].count(
        it => it != :closed
      )
    )
    expect live_counts.min() == walk.crossed.size
    expect live_counts.find(walk.crossed.size) == found.find(walk.start)
  }
}
