import test_tabs { BrowserTab, css, open_tab, wait }
import ./helpers {
  enter_in, overload_one_booth, pinned_lanes, sample_pinned, sample_trial, set_lane, stranded_in,
  text_of, toggle_holds, toggle_stairs, totals_in, trial_lanes,
}

with test_tabs

test "trying a suggestion gives the trial the lanes and the figures that were listed" {
  tab = open_tab("/")
  overload_one_booth(tab)
  wait(1s)
  expect tab.texts(css("#suggestions td:nth-child(2)")) == ["0", "10"]
  expect tab.texts(css("#suggestions td:nth-child(3)")) == ["9 min 58 sec", "1 sec"]

  tab.click("Try the layout with 10 crossings")
  expect trial_lanes(tab) == text_of(tab, "tr:has(.on-trial) .token")
  expect totals_in(tab, "trial") == ["1 sec", "10"]
  expect pinned_lanes(tab) == sample_pinned
}

test "suggestions go as soon as the plaza changes, and come back for the new one" {
  tab = open_tab("/")
  overload_one_booth(tab)
  wait(1s)
  expect tab.has_text(css("#suggestions"), "among 256 layouts")
  enter_in(tab, "Lanes", "5")
  expect tab.is_visible("Trying other layouts…") and tab.count(css(".strip")) == 0
  wait(1s)
  expect tab.has_text(css("#suggestions"), "among 1,024 layouts")
}

test "the search finishes on the largest plaza, in the heaviest traffic" {
  set_time_limit(120s)
  tab = open_tab("/")
  enter_in(tab, "Lanes", "10")
  enter_in(tab, "Vehicles", "6000")
  expect tab.count(css(".strip")) == 0
  wait(2s)
  expect tab.count(css(".strip")) > 0
}

// Each suggestion's crossings, wait and collectors.
fn listed(tab: BrowserTab) -> List<Text> {
  tab.texts(css("#suggestions td:nth-child(n + 2):nth-child(-n + 4)"))
    .chunks(3)
    .map(it => it.join(", "))
}

test "suggestions keep the held lanes, and a larger crew brings more of them" {
  set_time_limit(120s)
  tab = open_tab("/")
  tab.click("Copy to the trial")
  set_lane(tab, 8, "Closed")
  toggle_holds(tab, [2, 5, 8])
  enter_in(tab, "Collectors", "4")
  wait(1s)
  expect text_of(tab, "#suggestions td:nth-child(2)") == "0 12 30 38 68"
  expect tab.texts(css("#suggestions td:nth-child(4)"))
    == ["1 collector", "2 collectors", "3 collectors", "3 collectors", "4 collectors"]
  for_four = listed(tab)
  expect for_four[4] == "68, 4 min 28 sec, 4 collectors"

  tab.click("Try the layout with 68 crossings")
  expect trial_lanes(tab) == "Cash Tag Cash Card Tag Card Tag Closed"
  expect totals_in(tab, "trial") == ["4 min 28 sec", "68"]
  expect tab.count(css(":is(#lane-2, #lane-5, #lane-8) .lock")) == 3 and listed(tab) == for_four

  enter_in(tab, "Collectors", "5")
  wait(1s)
  expect listed(tab)[..5] == for_four
  expect listed(tab)[5..]
    == ["104, 3 min 54 sec, 5 collectors", "116, 59 sec, 5 collectors", "128, 53 sec, 5 collectors"]
}

test "the page says so when the holds and the crew leave someone without a lane" {
  set_time_limit(120s)
  no_layout = "No layout with these held lanes and collectors has a lane for every driver."
  tab = open_tab("/")
  toggle_holds(tab, [3, 7, 8])
  enter_in(tab, "Collectors", "1")
  wait(1s)
  expect tab.is_visible(no_layout) and tab.count(css(".strip, .candidate")) == 0

  enter_in(tab, "Collectors", "2")
  wait(1s)
  expect listed(tab) == ["6, 23 min 22 sec, 2 collectors"] and not tab.is_visible(no_layout)
}

test "suggestions follow the trial's building and stairs" {
  set_time_limit(120s)
  tab = open_tab("/")
  overload_one_booth(tab)
  tab.click("Building on the right")
  wait(1s)
  expect listed(tab) == ["10, 9 min 58 sec, 1 collector", "30, 1 sec, 2 collectors"]

  toggle_stairs(tab, [1, 2, 3, 4])
  wait(1s)
  expect text_of(tab, "#suggestions td:is(:nth-child(2), :nth-child(3))") == "0 0 sec"
}

test "the first suggestion has no crossings when closing lanes before a held booth gives none" {
  set_time_limit(120s)
  tab = open_tab("/")
  enter_in(tab, "Vehicles", each("800", "3000"))
  toggle_holds(tab, [5])
  toggle_stairs(tab, [6])
  wait(2s)
  first = tab.texts(css("#suggestions td"))[..3]
  expect first[1] == "0" and first[0].words().list()[4] == "Cash"

  tab.click("Try the layout with 0 crossings")
  expect trial_lanes(tab) == first[0] and totals_in(tab, "trial") == [first[2], "0"]
  expect stranded_in(tab, "trial") == "0 with no lane"
}

test "sorted by wait, a row that's tried keeps its place, and is one step" {
  set_time_limit(120s)
  tab = open_tab("/")
  wait(2s)
  tab.click("Average wait")
  rows = listed(tab)
  expect rows.size == 15
  expect rows[0].starts_with("182, 5 sec, ") and rows[14].starts_with("0, 1 hr 2 min, ")

  tab.click("Try the layout with 182 crossings")
  expect trial_lanes(tab) == "Cash Card Cash Tag Tag Cash Card Cash" and listed(tab) == rows
  expect tab.texts(css("#suggestions td button")).first() == "On trial"
  expect text_of(tab, "h1")
    == "The trial plan cuts the average wait by 27 sec, but adds 4 live-lane crossings a shift"

  tab.click("Undo")
  expect trial_lanes(tab) == sample_trial and tab.is_disabled("Undo")
}
