import test_tabs { css, open_tab, wait }
import ./helpers { enter_in, overload_one_booth, pinned_lanes, sample_pinned, text_of, trial_lanes }

with test_tabs

test "trying a suggestion gives the trial the lanes and the figures that were listed" {
  tab = open_tab("/")
  overload_one_booth(tab)
  wait(1s)
  expect tab.texts(css("#suggestions td:nth-child(2)")) == ["0", "10"]
  expect tab.texts(css("#suggestions td:nth-child(3)")) == ["9 min 58 sec", "1 sec"]

  tab.click("Try the layout with 10 crossings")
  expect trial_lanes(tab) == text_of(tab, "tr:has(.on-trial) .token")
  expect tab.texts(css("#trial .totals dd")) == ["1 sec", "10"]
  expect pinned_lanes(tab) == sample_pinned
}

test "suggestions go as soon as the plaza changes, and come back for the new one" {
  tab = open_tab("/")
  overload_one_booth(tab)
  wait(1s)
  expect tab.has_text(css("#suggestions"), "among 256 layouts")
  enter_in(tab, "Lanes", "5")
  expect tab.is_visible("Trying other layouts…") and tab.count(css(".strip")) == 0
  wait(1s)
  expect tab.has_text(css("#suggestions"), "among 1,024 layouts")
}

test "the search finishes on the largest plaza, in the heaviest traffic" {
  set_time_limit(120s)
  tab = open_tab("/")
  enter_in(tab, "Lanes", "10")
  enter_in(tab, "Vehicles", "6000")
  expect tab.count(css(".strip")) == 0
  wait(2s)
  expect tab.count(css(".strip")) > 0
}
