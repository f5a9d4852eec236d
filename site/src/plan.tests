const five_lanes = Plan { ..sample, layout: [:cash, :card, :tag, :closed, :tag] }

test "a marker replaces one lane's, and a swap exchanges two" {
  expect five_lanes.edited(:place(:cash, 3)).layout == [:cash, :card, :tag, :cash, :tag]
  expect five_lanes.edited(:swap(0, 2)).layout == [:tag, :card, :cash, :closed, :tag]
}

test "an edit to a lane that's gone does nothing" {
  expect five_lanes.edited(:place(:cash, 5)) == five_lanes
  expect five_lanes.edited(:swap(5, 0)) == five_lanes
}

test "lanes are added and removed at the far side, and a new one starts closed" {
  expect five_lanes.edited(:lane_count(4)).layout == [:cash, :card, :tag, :closed]
  expect five_lanes.edited(:lane_count(6)).layout == [:cash, :card, :tag, :closed, :tag, :closed]
}
