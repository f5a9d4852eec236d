const shift = Shift { breaks: 3, cash_drops: 2 }
const on_left = Access {}
const on_right = Access { building: :right }

test "collectors cross the open lanes before their booth, and only cash booths make drops" {
  walks = to_booths([:card, :closed, :tag, :cash, :card, :tag], shift, on_left)
  start = Start { edge: 0 }
  expect walks == [
    Walk { booth: 0, start, crossed: [], trips: 3 },
    Walk { booth: 3, start, crossed: [0, 2], trips: 5 },
    Walk { booth: 4, start, crossed: [0, 2, 3], trips: 3 },
  ]
  expect walks.map(it => it.crossings()) == [0, 20, 18]
  expect riskiest(walks)?.booth == 3
}

test "of two walks with as many crossings, the longer is the riskiest" {
  walks = to_booths([:tag, :cash, :card], Shift { breaks: 2, cash_drops: 2 }, on_left)
  expect walks.map(it => it.crossings()) == [8, 8]
  expect riskiest(walks)?.booth == 2
}

test "no walk is the riskiest if nobody crosses a live lane" {
  expect riskiest(to_booths([:closed, :cash, :tag], shift, on_left)) is none
  expect riskiest(to_booths([:tag, :tag], shift, on_left)) is none
}

test "closing a lane never adds to the crossings" (
  layout: List<Marker>,
  trips: Shift,
  access: Access,
) {
  before = to_booths(layout, trips, access).sum(it => it.crossings())
  for lane in 0..layout.size {
    var closed = copy layout
    closed[lane] = :closed
    expect to_booths(closed, trips, access).sum(it => it.crossings()) <= before
  }
}

test "a walk from the right crosses the collector's own lane too" {
  walks = to_booths([:card, :closed, :tag, :cash], shift, on_right)
  expect walks.map(it => it.crossed) == [[0, 2, 3], [3]]
}

test "from the right, the longer of two walks with as many crossings has the lower number" {
  walks = to_booths([:card, :cash], Shift { breaks: 2, cash_drops: 2 }, on_right)
  expect walks.map(it => it.crossings()) == [8, 8]
  expect riskiest(walks)?.booth == 0
}
