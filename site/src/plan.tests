import ./helpers { five_lanes }

test "a marker replaces one lane's, and a swap exchanges two" {
  expect five_lanes.edited(:place(:cash, 3)).layout == [:cash, :card, :tag, :cash, :tag]
  expect five_lanes.edited(:swap(0, 2)).layout == [:tag, :card, :cash, :closed, :tag]
}

test "an edit to a lane that's gone does nothing" {
  expect five_lanes.edited(:place(:cash, 5)) == five_lanes
  expect five_lanes.edited(:swap(5, 0)) == five_lanes
}

test "lanes are added and removed at the far side, and a new one starts closed" {
  expect five_lanes.edited(:lane_count(4)).layout == [:cash, :card, :tag, :closed]
  expect five_lanes.edited(:lane_count(6)).layout == [:cash, :card, :tag, :closed, :tag, :closed]
}

test "stairs stay put when markers move, and go with their lane" {
  built = five_lanes.edited(:stairs(4, true)).edited(:stairs(1, true))
  expect built.edited(:swap(1, 2)).edited(:place(:closed, 4)).access.stairs == [1, 4]
  expect built.edited(:lane_count(4)).edited(:lane_count(5)).access.stairs == [1]
  expect built.edited(:stairs(1, false)).edited(:stairs(4, false)) == five_lanes
  expect built.edited(:stairs(each(-1, 1, 5), true)) == built
}

test "a held lane turns away a marker, a swap and a whole layout, until it's released" {
  held = five_lanes.edited(:hold(4, true))
  change: Edit = each(
    Edit.place(:cash, 4),
    Edit.swap(0, 4),
    Edit.swap(4, 0),
    Edit.arrange([:tag, :tag, :tag, :tag, :cash]),
    Edit.arrange([:tag, :tag, :tag, :tag]),
  )

  expect held.hold_against(change) == 4 and held.edited(change) == held
  expect held.edited(:hold(4, false)).edited(change).layout != held.layout
}
