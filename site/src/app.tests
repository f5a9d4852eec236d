import test_tabs { css, open_tab, wait }
import ./helpers {
  enter_in, pinned_lanes, sample_pinned, sample_trial, text_of, toggle_holds, toggle_stairs,
  trial_lanes,
}

with test_tabs

test "the page opens on two sample plans, with a car for each queued vehicle" {
  tab = open_tab("/")
  expect pinned_lanes(tab) == sample_pinned and trial_lanes(tab) == sample_trial
  queued = tab.texts(css("#pinned .queued")).filter_map(it => it.to_int()).sum()
  expect queued > 0 and tab.count(css("#pinned .car")) == queued
}

test "a printout has both plans and the small print, without the controls" {
  tab = open_tab("/")
  tab.set_printing(true)
  expect tab.texts(css(".token")).size == 16 and tab.is_visible("The queues.")
  expect not tab.is_visible("Pin this plan")
}

test "a printout has the building, the stairs, the locks and the crew" {
  tab = open_tab("/")
  tab.click("Building on the right")
  toggle_stairs(tab, [2])
  toggle_holds(tab, [4])
  enter_in(tab, "Collectors", "3")
  tab.set_printing(true)
  for part in [".building", ".stairs", ".tunnel", ".lock"] {
    expect tab.is_visible(css("#trial {part}"))
  }

  expect text_of(tab, "#trial :is(.crew, .ways-in)")
    == "Needs 5 collectors, with 3 on duty. 2 short. Building on the right, with stairs at lane 2."
}

test "the widest plaza fits a phone, a tablet and a laptop" {
  set_time_limit(120s)
  tab = open_tab("/")
  tab.resize(each(360, 760, 780, 1100, 1216), 800)
  enter_in(tab, "Lanes", "10")
  enter_in(tab, "Vehicles", "60")
  wait(1s)
  expect tab.count(css(".strip")) > 0
  expect not tab.overflows_horizontally(css("html, .shortlist, .shortlist td"))
}

test "nothing that someone does at random breaks the page" {
  set_time_limit(120s)
  open_tab("/").run_random_steps(40)
}
