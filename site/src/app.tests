import test_tabs { css, open_tab, wait }
import ./helpers {
  both_totals, cash_in_lane_4, enter_in, pinned_lanes, sample_pinned, sample_trial, tally_in,
  text_of, toggle_holds, toggle_stairs, trial_lanes,
}

with test_tabs

test "the page opens on two sample plans, with a car for each queued vehicle" {
  tab = open_tab("/")
  expect pinned_lanes(tab) == sample_pinned and trial_lanes(tab) == sample_trial
  queued = tab.texts(css("#pinned .queued")).filter_map(it => it.to_int()).sum()
  expect queued > 0 and tab.count(css("#pinned .car")) == queued
}

test "after a slider is interrupted, what shows is what gets pinned" {
  tab = open_tab("/")
  tab.finger_down("Vehicles slider", 48.0, 14.0)
  tab.finger_move("Vehicles slider", 15.0, 14.0)
  tab.cancel_touch()
  shown = tally_in(tab, "trial")
  tab.click("Pin this plan")
  expect tally_in(tab, "pinned") == shown
}

test "Pin keeps the plan on show, even while a slider or a marker is still being dragged" {
  set_time_limit(120s)
  tab = open_tab("/")
  (from, to) = each(
    ("Vehicles slider", "Vehicles slider"),
    ("Tag marker", css("#lane-2")),
    (css("#lane-7"), css("#lane-2")),
  )

  parts = ":is(.token, .totals, .tally)"
  before = text_of(tab, "#trial {parts}")
  tab.finger_down(from, 30.0, 14.0)
  tab.finger_move(to, 15.0, 14.0)
  shown = text_of(tab, "#trial {parts}")
  tab.press_in("Pin this plan", "enter")
  expect shown != before and text_of(tab, "#pinned {parts}") == shown
  tab.finger_up()
  expect text_of(tab, "#trial {parts}") == shown
}

test "pinning in the middle of a drag is two steps, the drop and then the pin" {
  tab = open_tab("/")
  tab.finger_down("Cash marker", 20.0, 20.0)
  tab.finger_move(css("#lane-4"), 10.0, 15.0)
  tab.press_in("Pin this plan", "enter")
  tab.finger_up()
  expect pinned_lanes(tab) == cash_in_lane_4 and trial_lanes(tab) == cash_in_lane_4
  expect both_totals(tab) == ["13 sec", "122", "13 sec", "122"]

  tab.click("Undo")
  expect pinned_lanes(tab) == sample_pinned and trial_lanes(tab) == cash_in_lane_4
  tab.click("Undo")
  expect trial_lanes(tab) == sample_trial and tab.is_disabled("Undo")
}

test "a printout has both plans and the small print, without the controls" {
  tab = open_tab("/")
  tab.set_printing(true)
  expect tab.texts(css(".token")).size == 16 and tab.is_visible("The queues.")
  expect not tab.is_visible("Pin this plan")
}

test "a printout has the building, the stairs, the locks and the crew" {
  tab = open_tab("/")
  tab.click("Building on the right")
  toggle_stairs(tab, [2])
  toggle_holds(tab, [4])
  enter_in(tab, "Collectors", "3")
  tab.set_printing(true)
  for part in [".building", ".stairs", ".tunnel", ".lock"] {
    expect tab.is_visible(css("#trial {part}"))
  }

  expect text_of(tab, "#trial :is(.crew, .ways-in)")
    == "Needs 5 collectors, with 3 on duty. 2 short. Building on the right, with stairs at lane 2."
}

test "the widest plaza fits a phone, a tablet and a laptop" {
  set_time_limit(120s)
  tab = open_tab("/")
  tab.resize(each(360, 760, 780, 1100, 1216), 800)
  enter_in(tab, "Lanes", "10")
  enter_in(tab, "Vehicles", "60")
  wait(1s)
  expect tab.count(css(".strip")) > 0
  expect not tab.overflows_horizontally(css("html, .shortlist, .shortlist td"))
}

test "nothing that someone does at random breaks the page" {
  set_time_limit(120s)
  open_tab("/").run_random_steps(40)
}
