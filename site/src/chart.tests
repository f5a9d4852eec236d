import test_tabs { css, open_tab, wait }
import ./helpers { overload_one_booth, set_lane, text_of }

with test_tabs

test "the trial is plotted at its own figures, and a dot can be clicked to try it" {
  tab = open_tab("/")
  overload_one_booth(tab)
  wait(1s)
  ring = tab.bounding_box(css(".ring.trial circle"))
  ten_minutes = tab.bounding_box(css(".wait", text: "10 min"))
  expect (ring.y + ring.height / 2.0 - ten_minutes.y - ten_minutes.height / 2.0).abs() < 2.0

  ticks = tab.bounding_boxes(css("#suggestions .count")).map(it => it.x + it.width / 2.0)
  expect text_of(tab, "#suggestions .count") == "0 50 100 150 200"
  expect ((ring.x + ring.width / 2.0 - ticks[0]) / (ticks[1] - ticks[0]) * 50.0).round() == 22.0

  tab.click(css(".candidate:last-of-type"))
  expect tab.texts(css("#trial .totals dd")) == ["1 sec", "10"]
}

test "a plan is left off the chart if it has other traffic, or strands drivers" {
  tab = open_tab("/")
  overload_one_booth(tab)
  wait(1s)
  expect text_of(tab, ".ring text") == "Trial"
  tab.click("Give it the trial’s")
  set_lane(tab, 3, "Card")
  expect text_of(tab, ".ring text") == "Pinned"
}
