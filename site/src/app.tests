import test_tabs { css, open_tab, wait }
import ./helpers {
  arrived_in, both_totals, cashless, caution, crossings_in, enter_in, marks, pin_wider_plan,
  pinned_lanes, sample_pinned, sample_trial, set_lanes, stranded_in, text_of, toggle_holds,
  toggle_stairs, totals_in, trial_lanes,
}

with test_tabs

test "the page opens on two sample plans, with a car for each queued vehicle" {
  tab = open_tab("/")
  expect pinned_lanes(tab) == sample_pinned and trial_lanes(tab) == sample_trial
  queued = tab.texts(css("#pinned .queued")).filter_map(it => it.to_int()).sum()
  expect queued > 0 and tab.count(css("#pinned .car")) == queued
}

test "each staffed booth has a footpath, which is marked on every lane but the closed one" {
  tab = open_tab("/")
  expect tab.count(css("#trial .walk")) == 5
  expect marks(tab) == [0, 1, 2, 3, 4]
}

test "the riskiest walk is a cash booth's, though a card booth is farther out" {
  tab = open_tab("/")
  expect tab.attribute(css("#trial .riskiest"), "data-booth") == "5"
  expect tab.texts(css("#trial .walk-note")) == [
    "Riskiest walk Lane 5’s collector crosses 3 live lanes each way on 5 trips: 30 crossings a shift.",
  ]
}

test "the first headline states the samples' trade-off" {
  tab = open_tab("/")
  pinned = 10 * (2 + 3 + 5) + 6 * (0 + 6 + 7)
  trial = 10 * (0 + 1 + 3) + 6 * (2 + 4)
  expect crossings_in(tab, "pinned") == "{pinned}" and crossings_in(tab, "trial") == "{trial}"
  expect tab.has_text(
    css("h1"),
    "spares collectors {pinned - trial} live-lane crossings a shift, but",
  )
}

test "a printout has both plans and the small print, without the controls" {
  tab = open_tab("/")
  tab.set_printing(true)
  expect tab.texts(css(".token")).size == 16 and tab.is_visible("The queues.")
  expect not tab.is_visible("Pin this plan")
}

test "a printout has the line beside the headline, without its button" {
  tab = open_tab("/")
  enter_in(tab, "Vehicles", "2800")
  tab.set_printing(true)
  expect "{text_of(tab, ".caution")} Give it the trial’s"
    == caution("have an average wait of 19 sec, with 178 crossings")
}

test "a printout has the building, the stairs, the locks and the crew" {
  tab = open_tab("/")
  tab.click("Building on the right")
  toggle_stairs(tab, [2])
  toggle_holds(tab, [4])
  enter_in(tab, "Collectors", "3")
  tab.set_printing(true)
  for part in [".building", ".stairs", ".tunnel", ".lock"] {
    expect tab.is_visible(css("#trial {part}"))
  }

  expect text_of(tab, "#trial :is(.crew, .ways-in)")
    == "Needs 5 collectors, with 3 on duty. 2 short. Building on the right, with stairs at lane 2."
}

test "the line beside the headline takes no more room once it has figures" {
  set_time_limit(120s)
  tab = open_tab("/")
  tab.resize(each(320, 704, 1280), 800)
  before = tab.bounding_box(css(".lead p")).height
  enter_in(tab, "Vehicles", "6000")
  expect tab.bounding_box(css(".caution")).height == before
  tab.click("Building on the right")
  expect tab.bounding_box(css(".caution")).height == before
  enter_in(tab, "Vehicles", "3000")
  expect tab.bounding_box(css(".caution")).height == before
}

test "the widest plaza fits a phone, a tablet and a laptop" {
  set_time_limit(120s)
  tab = open_tab("/")
  tab.resize(each(360, 760, 780, 1100, 1216), 800)
  enter_in(tab, "Lanes", "10")
  enter_in(tab, "Vehicles", "60")
  wait(1s)
  expect tab.count(css(".strip")) > 0
  expect not tab.overflows_horizontally(css("html, .shortlist, .shortlist td"))
}

test "nothing that someone does at random breaks the page" {
  set_time_limit(120s)
  open_tab("/").run_random_steps(40)
}

test "lighter traffic isn't credited to the trial's lanes" {
  tab = open_tab("/")
  enter_in(tab, "Vehicles", "2800")
  expected = "The trial plan spares collectors 102 live-lane crossings a shift, "
    + "but costs the average driver 7 sec more"
  expect text_of(tab, "h1") == expected
  expect text_of(tab, ".caution") == caution("have an average wait of 19 sec, with 178 crossings")
  expect both_totals(tab) == ["32 sec", "178", "26 sec", "76"]
  expect arrived_in(tab, "pinned") == "3,000 arrived"

  tab.click("Give it the trial’s")
  expect text_of(tab, "h1") == expected
  expect both_totals(tab) == ["19 sec", "178", "26 sec", "76"]
}

test "fewer breaks aren't credited to the trial's lanes" {
  tab = open_tab("/")
  enter_in(tab, "Breaks", "1")
  expect text_of(tab, "h1")
    == "The trial plan spares collectors 50 live-lane crossings a shift, "
      + "but costs the average driver 24 sec more"
  expect text_of(tab, ".caution") == caution("have an average wait of 32 sec, with 86 crossings")
  expect both_totals(tab) == ["32 sec", "178", "56 sec", "36"]
}

test "with the same lanes and other traffic, the headline describes the trial" {
  tab = open_tab("/")
  tab.click("Pin this plan")
  enter_in(tab, "Vehicles", "2000")
  if each(false, true) { tab.reload() }
  expect text_of(tab, "h1")
    == "Drivers wait 8 sec on average, and collectors cross a live lane 76 times a shift"
  expect totals_in(tab, "pinned") == ["56 sec", "76"]
}

test "the pinned lanes strand those who bring a payment that only the trial's traffic has" {
  tab = open_tab("/")
  enter_in(tab, "Cash %", "0")
  set_lanes(tab, cashless)
  tab.click("Pin this plan")
  enter_in(tab, "Cash %", "23")
  set_lanes(tab, sample_trial)
  expect text_of(tab, "h1")
    == "The trial plan has a lane for everyone, while the pinned one strands 690 drivers"
  expect text_of(tab, ".caution") == caution("strand 690 drivers, with 60 crossings")
  expect totals_in(tab, "pinned") == ["9 sec", "60"]
  expect stranded_in(tab, "pinned") == "0 with no lane"
}

test "a wider pinned plan is judged with its own stairs beyond the trial's last lane" {
  tab = open_tab("/")
  pin_wider_plan(tab)
  expect both_totals(tab) == ["5 sec", "130", "6 sec", "258"]
  expect text_of(tab, "h1")
    == "The trial plan adds 128 live-lane crossings a shift, and costs the average driver 1 sec more"
  expect text_of(tab, ".lead p").starts_with("Every staffed booth")
}

test "a wider pinned plan is given the trial's stairs, and keeps those beyond them" {
  tab = open_tab("/")
  pin_wider_plan(tab)
  enter_in(tab, "Vehicles", "2400")
  toggle_stairs(tab, [3])
  expected =
    "The trial plan adds 74 live-lane crossings a shift, " + "and leaves the average wait as it was"
  expect totals_in(tab, "trial") == ["3 sec", "154"] and text_of(tab, "h1") == expected
  expect tab.has_text(css(".caution"), "have an average wait of 3 sec, with 80 crossings.")

  tab.click("Give it the trial’s")
  expect text_of(tab, "#pinned .ways-in") == "Building on the left, with stairs at lanes 3 and 10."
  expect totals_in(tab, "pinned") == ["3 sec", "80"] and text_of(tab, "h1") == expected
  expect text_of(tab, ".lead p").starts_with("Every staffed booth")
}

test "closed lanes at the edge move the traffic, since the road meets the middle of the plaza" {
  tab = open_tab("/")
  tab.click("Copy to the trial")
  enter_in(tab, "Lanes", "10")
  expect both_totals(tab) == ["32 sec", "178", "25 sec", "178"]
}
