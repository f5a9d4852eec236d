import ./helpers { five_lanes }

test "two plans only share the stairs on the lanes that both have" {
  wider = five_lanes.edited(:lane_count(6)).edited(:stairs(5, true))
  expect is_for(five_lanes, wider) and is_for(wider, five_lanes)

  with_more = wider.edited(:stairs(4, true))
  expect not is_for(five_lanes, with_more) and not is_for(with_more, five_lanes)
  expect of(five_lanes, with_more).access.stairs == [4]
  expect of(with_more, five_lanes.edited(:stairs(0, true))).access.stairs == [0, 5]
}
