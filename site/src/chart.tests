import test_tabs { BrowserTab, css, open_tab, role, wait }
import ./helpers {
  cashless, enter_in, middle, overload_one_booth, pin_wider_plan, set_lane, set_lanes, text_of,
  totals_in,
}

with test_tabs

test "the trial is plotted at its own figures, and a dot can be clicked to try it" {
  tab = open_tab("/")
  overload_one_booth(tab)
  wait(1s)
  ring = tab.bounding_box(css(".ring.trial circle"))
  ten_minutes = tab.bounding_box(css(".wait", text: "10 min"))
  expect (ring.y + ring.height / 2.0 - ten_minutes.y - ten_minutes.height / 2.0).abs() < 2.0

  ticks = tab.bounding_boxes(css("#suggestions .count")).map(middle)
  expect text_of(tab, "#suggestions .count") == "0 50 100 150 200"
  expect ((middle(ring) - ticks[0]) / (ticks[1] - ticks[0]) * 50.0).round() == 22.0

  tab.click(css(".candidate:last-of-type"))
  expect totals_in(tab, "trial") == ["1 sec", "10"]
}

test "a dot's tip gives its figures" {
  set_time_limit(120s)
  tab = open_tab("/")
  wait(2s)

  // Scrolling closes a tip, so the chart is brought into view first.
  tab.hover(css("#suggestions svg[role=img]"))
  wait(1s)
  tab.hover(css(".candidate:last-of-type"))
  wait(1s)
  expect tab.texts(role(:tooltip)) == ["182 crossings, 5 sec. Click to try it."]
}

// Reads the scales from the chart's own ticks.
fn expect_pinned_ring_at(tab: BrowserTab, seconds: Int, crossings: Int) {
  ticks = tab.texts(css("#suggestions .count")).filter_map(it => it.replace(",", "").to_int())
  expect text_of(tab, ".wait").ends_with(" 2 hr")
  scale = Axes { crossings: ticks, waits: [0, 7200] }
  point = scale.point(Score { wait: seconds, crossings, stranded: 0 })
  expect tab.attribute(css(".ring.pinned"), "transform") == "translate({point.text()})"
}

test "the pinned ring has the figures that the headline uses" {
  set_time_limit(120s)
  tab = open_tab("/")
  enter_in(tab, "Vehicles", "2800")
  enter_in(tab, "Breaks", "1")
  wait(2s)
  expect_pinned_ring_at(tab, 19, 86)
}

test "the pinned ring follows the trial's building" {
  set_time_limit(120s)
  tab = open_tab("/")
  tab.click("Building on the right")
  wait(2s)
  expect_pinned_ring_at(tab, 32, 206)
}

test "the pinned ring keeps the stairs that the trial has no lane for" {
  set_time_limit(120s)
  tab = open_tab("/")
  pin_wider_plan(tab)
  wait(2s)
  expect_pinned_ring_at(tab, 5, 130)
}

test "the trial is left off the chart if it strands drivers" {
  tab = open_tab("/")
  overload_one_booth(tab)
  wait(1s)
  expect text_of(tab, ".ring text") == "Pinned Trial"
  set_lane(tab, 3, "Card")
  expect text_of(tab, ".ring text") == "Pinned"
}

test "the pinned lanes are left off just when they'd strand some of the trial's traffic" {
  set_time_limit(120s)
  tab = open_tab("/")
  enter_in(tab, "Vehicles", "100")
  set_lanes(tab, cashless)
  tab.click("Pin this plan")
  set_lane(tab, 1, "Cash")
  enter_in(tab, "Cash %", "0")
  wait(2s)
  expect text_of(tab, ".ring text") == "Pinned Trial"

  tab.click("Give it the trial’s")
  enter_in(tab, "Cash %", "23")
  wait(2s)
  expect text_of(tab, ".ring text") == "Trial"
}
