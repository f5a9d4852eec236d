const shift = Shift { breaks: 3, cash_drops: 2 }

test "collectors cross the open lanes before their booth, and only cash booths make drops" {
  walks = to_booths([:card, :closed, :tag, :cash, :card, :tag], shift)
  expect walks == [
    Walk { booth: 0, crossed: [], trips: 3 },
    Walk { booth: 3, crossed: [0, 2], trips: 5 },
    Walk { booth: 4, crossed: [0, 2, 3], trips: 3 },
  ]
  expect walks.map(it => it.crossings()) == [0, 20, 18]
  expect riskiest(walks)?.booth == 3
}

test "of two walks with as many crossings, the longer is the riskiest" {
  walks = to_booths([:tag, :cash, :card], Shift { breaks: 2, cash_drops: 2 })
  expect walks.map(it => it.crossings()) == [8, 8]
  expect riskiest(walks)?.booth == 2
}

test "no walk is the riskiest if nobody crosses a live lane" {
  expect riskiest(to_booths([:closed, :cash, :tag], shift)) is none
  expect riskiest(to_booths([:tag, :tag], shift)) is none
}

test "closing a lane never adds to the crossings" (layout: List<Marker>, trips: Shift) {
  before = to_booths(layout, trips).sum(it => it.crossings())
  for lane in 0..layout.size {
    var closed = copy layout
    closed[lane] = :closed
    expect to_booths(closed, trips).sum(it => it.crossings()) <= before
  }
}
