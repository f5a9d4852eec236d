import test_tabs { css, open_tab }
import ./helpers {
  baseline_notice, crossings_in, enter_in, no_waits, pinned_lanes, pinned_waits, sample_pinned,
  sample_pinned_waits, sample_trial, set_lane, shares, text_of, trial_lanes, trial_waits,
}

with test_tabs

test "the shares always add up to a hundred" {
  tab = open_tab("/")
  enter_in(tab, "Cash %", "90")
  expect shares(tab) == ["90", "10", "0"]
  enter_in(tab, "Card %", "4")
  expect shares(tab) == ["90", "4", "6"]
  enter_in(tab, "Tag %", "30")
  expect shares(tab) == ["70", "0", "30"]
}

test "breaks count at every booth, and cash drops at cash booths" {
  tab = open_tab("/")
  enter_in(tab, "Breaks", "1")
  enter_in(tab, "Cash drops", "6")
  expect tab.texts(css(".conditions")) == [
    "23% cash, 26% card, 51% tag. 3 breaks and 2 cash drops a shift.",
    "23% cash, 26% card, 51% tag. 1 break and 6 cash drops a shift.",
  ]
  expect crossings_in(tab, "pinned") == "178"
  expect crossings_in(tab, "trial") == "{14 * (0 + 1 + 3) + 2 * (2 + 4)}"
  expect tab.is_visible(baseline_notice)
}

test "lanes can be added to the trial alone" {
  tab = open_tab("/")
  enter_in(tab, "Lanes", "10")
  expect trial_lanes(tab) == "{sample_trial} Closed Closed" and pinned_lanes(tab) == sample_pinned
}

test "a slider shows its effect as it moves, and its whole drag is one step" {
  tab = open_tab("/")
  width = tab.bounding_box("Cash % slider").width
  tab.hover("Cash % slider")
  tab.pointer_down()
  tab.point_at("Cash % slider", width, 14.0)
  expect shares(tab) == ["100", "0", "0"]
  expect text_of(tab, "#trial [data-lane='7'] .served") == "0"

  // The cards that were squeezed out on the way come back.
  tab.point_at("Cash % slider", 0.0, 14.0)
  tab.pointer_up()
  expect shares(tab) == ["0", "26", "74"]
  tab.click("Undo")
  expect shares(tab) == ["23", "26", "51"] and tab.is_disabled("Undo")
}

test "the trial's wait for each payment follows a slider before it's let go" {
  tab = open_tab("/")
  tab.hover("Vehicles slider")
  tab.pointer_down()
  tab.point_at("Vehicles slider", 0.0, 14.0)
  expect tab.value("Vehicles") == "0" and tab.is_disabled("Undo")
  expect trial_waits(tab) == no_waits and pinned_waits(tab) == sample_pinned_waits
}

test "too few collectors leave the trial short, and change nothing else" {
  tab = open_tab("/")
  before = text_of(tab, ".lead, .totals, .payment-waits")
  enter_in(tab, "Collectors", "4")
  expect text_of(tab, "#trial .crew") == "Needs 5 collectors, with 4 on duty. 1 short."
  expect text_of(tab, "#pinned .crew") == "Needs 6 collectors, with 10 on duty."
  expect text_of(tab, ".crew .spot") == "1 short."
  expect text_of(tab, ".lead, .totals, .payment-waits") == before
    and not tab.is_visible("Give it the trial’s")

  enter_in(tab, "Collectors", each("11", "-1"))
  expect tab.is_visible("Collectors must be from 0 to 10.") and tab.value("Collectors") == "4"

  enter_in(tab, "Collectors", "5")
  expect text_of(tab, "#trial .crew") == "Needs 5 collectors, with 5 on duty."
  enter_in(tab, "Collectors", "0")
  set_lane(tab, 4, "Card")
  expect text_of(tab, "#trial .crew") == "Needs 6 collectors, with 0 on duty. 6 short."
}
