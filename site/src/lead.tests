import test_tabs { css, open_tab }
import ./helpers {
  arrived_in, baseline_notice, both_totals, cash_in_lane_4, cashless, caution, crossings_in,
  enter_in, pin_wider_plan, pinned_lanes, sample_pinned, sample_trial, set_lane, set_lanes,
  start_dragging, stranded_in, text_of, toggle_holds, toggle_stairs, totals_in,
}

with test_tabs

test "the first headline states the samples' trade-off" {
  tab = open_tab("/")
  pinned = 10 * (2 + 3 + 5) + 6 * (0 + 6 + 7)
  trial = 10 * (0 + 1 + 3) + 6 * (2 + 4)
  expect crossings_in(tab, "pinned") == "{pinned}" and crossings_in(tab, "trial") == "{trial}"
  expect tab.has_text(
    css("h1"),
    "spares collectors {pinned - trial} live-lane crossings a shift, but",
  )
}

test "the example in README.md runs as it's shown" {
  tab = open_tab("/")
  expect both_totals(tab) == ["32 sec", "178", "56 sec", "76"]
  tab.drag("Cash marker", "Lane 4: Closed")
  expect totals_in(tab, "trial") == ["13 sec", "122"]
  expect text_of(tab, "h1")
    == "The trial plan spares collectors 56 live-lane crossings a shift, "
      + "and cuts the average wait by 19 sec"

  tab.click("Pin this plan")
  expect pinned_lanes(tab) == cash_in_lane_4
}

test "lighter traffic isn't credited to the trial's lanes" {
  tab = open_tab("/")
  enter_in(tab, "Vehicles", "2800")
  expected = "The trial plan spares collectors 102 live-lane crossings a shift, "
    + "but costs the average driver 7 sec more"
  expect text_of(tab, "h1") == expected
  expect text_of(tab, ".caution") == caution("have an average wait of 19 sec, with 178 crossings")
  expect both_totals(tab) == ["32 sec", "178", "26 sec", "76"]
  expect arrived_in(tab, "pinned") == "3,000 arrived"

  tab.click("Give it the trial’s")
  expect text_of(tab, "h1") == expected
  expect both_totals(tab) == ["19 sec", "178", "26 sec", "76"]
}

test "fewer breaks aren't credited to the trial's lanes" {
  tab = open_tab("/")
  enter_in(tab, "Breaks", "1")
  expect text_of(tab, "h1")
    == "The trial plan spares collectors 50 live-lane crossings a shift, "
      + "but costs the average driver 24 sec more"
  expect text_of(tab, ".caution") == caution("have an average wait of 32 sec, with 86 crossings")
  expect both_totals(tab) == ["32 sec", "178", "56 sec", "36"]
}

test "new traffic reaches the pinned plan only when it's asked for" {
  tab = open_tab("/")
  before = text_of(tab, "#pinned")
  enter_in(tab, "Vehicles", "1,200")
  expect text_of(tab, "#pinned") == before and tab.is_visible(baseline_notice)

  tab.click("Give it the trial’s")
  expect arrived_in(tab, "pinned") == "1,200 arrived"
    and arrived_in(tab, "trial") == "1,200 arrived"
  expect pinned_lanes(tab) == sample_pinned and not tab.is_visible(baseline_notice)
}

test "with the same lanes and other traffic, the headline describes the trial" {
  tab = open_tab("/")
  tab.click("Pin this plan")
  enter_in(tab, "Vehicles", "2000")
  if each(false, true) { tab.reload() }
  expect text_of(tab, "h1")
    == "Drivers wait 8 sec on average, and collectors cross a live lane 76 times a shift"
  expect totals_in(tab, "pinned") == ["56 sec", "76"]
}

test "the pinned lanes strand those who bring a payment that only the trial's traffic has" {
  tab = open_tab("/")
  enter_in(tab, "Cash %", "0")
  set_lanes(tab, cashless)
  tab.click("Pin this plan")
  enter_in(tab, "Cash %", "23")
  set_lanes(tab, sample_trial)
  expect text_of(tab, "h1")
    == "The trial plan has a lane for everyone, while the pinned one strands 690 drivers"
  expect text_of(tab, ".caution") == caution("strand 690 drivers, with 60 crossings")
  expect totals_in(tab, "pinned") == ["9 sec", "60"]
  expect stranded_in(tab, "pinned") == "0 with no lane"
}

test "while a slider moves, the headline gives its number to both plans' lanes" {
  tab = open_tab("/")
  before = text_of(tab, "#pinned")
  width = tab.bounding_box("Breaks slider").width
  tab.hover("Breaks slider")
  tab.pointer_down()
  tab.point_at("Breaks slider", width, 14.0)
  expect tab.value("Breaks") == "12" and tab.is_disabled("Undo")

  pinned = 28 * (2 + 3 + 5) + 24 * (0 + 6 + 7)
  trial = 28 * (0 + 1 + 3) + 24 * (2 + 4)
  expect text_of(tab, "h1")
    == "The trial plan spares collectors {pinned - trial} live-lane crossings a shift, "
      + "but costs the average driver 24 sec more"
  expect text_of(tab, "#pinned") == before
}

test "during a drag, the headline compares the lanes under the trial's trips" {
  tab = open_tab("/")
  enter_in(tab, "Breaks", "1")
  start_dragging(tab)
  pinned = 6 * (2 + 3 + 5) + 2 * (0 + 6 + 7)
  trial = 6 * (0 + 2) + 2 * (1 + 3)
  shown = text_of(tab, "h1")
  expect shown.starts_with("The trial plan spares collectors {pinned - trial} live-lane")
  tab.pointer_up()
  tab.click("Give it the trial’s")
  expect text_of(tab, "h1") == shown
}

test "with the building on the right, the headline judges both sets of lanes from there" {
  tab = open_tab("/")
  tab.click("Building on the right")
  expected = "The trial plan adds 12 live-lane crossings a shift, "
    + "and costs the average driver 24 sec more"
  expect text_of(tab, "h1") == expected
  expect text_of(tab, ".caution")
    == "The headline uses the trial’s building and stairs for both plans. "
      + "The pinned lanes would then have an average wait of 32 sec, with 206 crossings. "
      + "The pinned panel keeps its own building and stairs. Give it the trial’s"

  tab.click("Give it the trial’s")
  expect text_of(tab, "h1") == expected
}

test "the headline gives the trial's stairs to both sets of lanes, before and after a reload" {
  tab = open_tab("/")
  toggle_stairs(tab, [6])
  if each(false, true) { tab.reload() }
  expect text_of(tab, "h1")
    == "The trial plan spares collectors 26 live-lane crossings a shift, "
      + "but costs the average driver 24 sec more"
  expect tab.has_text(css(".caution"), "an average wait of 32 sec, with 58 crossings.")
}

test "with stairs at lanes 3 and 7, the two sets of lanes are even on crossings" {
  tab = open_tab("/")
  toggle_stairs(tab, [7, 3])
  expect text_of(tab, "h1")
    == "The trial plan costs the average driver 24 sec more, "
      + "and takes just as many live-lane crossings"
}

test "with stairs at lanes 3, 5 and 6, the trial's lanes are the safer" {
  tab = open_tab("/")
  toggle_stairs(tab, [3, 5, 6])
  expect text_of(tab, "h1")
    == "The trial plan spares collectors 18 live-lane crossings a shift, "
      + "but costs the average driver 24 sec more"
}

test "the trial's stairs beyond the pinned lanes don't count against them" {
  tab = open_tab("/")
  enter_in(tab, "Lanes", "10")
  set_lane(tab, 10, "Card")
  toggle_stairs(tab, [10])
  toggle_holds(tab, [10])
  expect text_of(tab, "h1")
    == "The trial plan spares collectors 108 live-lane crossings a shift, "
      + "and cuts the average wait by 6 sec"
  expect not tab.is_visible("Give it the trial’s")
}

test "a wider pinned plan is judged with its own stairs beyond the trial's last lane" {
  tab = open_tab("/")
  pin_wider_plan(tab)
  expect both_totals(tab) == ["5 sec", "130", "6 sec", "258"]
  expect text_of(tab, "h1")
    == "The trial plan adds 128 live-lane crossings a shift, and costs the average driver 1 sec more"
  expect text_of(tab, ".lead p").starts_with("Every staffed booth")
}

test "a wider pinned plan is given the trial's stairs, and keeps those beyond them" {
  tab = open_tab("/")
  pin_wider_plan(tab)
  enter_in(tab, "Vehicles", "2400")
  toggle_stairs(tab, [3])
  expected =
    "The trial plan adds 74 live-lane crossings a shift, " + "and leaves the average wait as it was"
  expect totals_in(tab, "trial") == ["3 sec", "154"] and text_of(tab, "h1") == expected
  expect tab.has_text(css(".caution"), "have an average wait of 3 sec, with 80 crossings.")

  tab.click("Give it the trial’s")
  expect text_of(tab, "#pinned .ways-in") == "Building on the left, with stairs at lanes 3 and 10."
  expect totals_in(tab, "pinned") == ["3 sec", "80"] and text_of(tab, "h1") == expected
  expect text_of(tab, ".lead p").starts_with("Every staffed booth")
}

test "a hold is pinned with its plan, and doesn't change the headline" {
  tab = open_tab("/")
  tab.click("Pin this plan")
  before = text_of(tab, ".lead")
  toggle_holds(tab, [2])
  expect text_of(tab, ".lead") == before and tab.count(css("#pinned .lock")) == 0
  tab.click("Pin this plan")
  expect tab.count(css("#pinned .marker-row > :nth-child(2) .lock")) == 1
}

test "a printout has the line beside the headline, without its button" {
  tab = open_tab("/")
  enter_in(tab, "Vehicles", "2800")
  tab.set_printing(true)
  expect "{text_of(tab, ".caution")} Give it the trial’s"
    == caution("have an average wait of 19 sec, with 178 crossings")
}

test "the line beside the headline takes no more room once it has figures" {
  set_time_limit(120s)
  tab = open_tab("/")
  tab.resize(each(320, 704, 1280), 800)
  before = tab.bounding_box(css(".lead p")).height
  enter_in(tab, "Vehicles", "6000")
  expect tab.bounding_box(css(".caution")).height == before
  tab.click("Building on the right")
  expect tab.bounding_box(css(".caution")).height == before
  enter_in(tab, "Vehicles", "3000")
  expect tab.bounding_box(css(".caution")).height == before
}
