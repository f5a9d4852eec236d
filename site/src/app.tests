import test_tabs { css, open_tab }

with test_tabs

test "the page opens on two sample plans, with a car for each queued vehicle" {
  tab = open_tab("/")
  expect tab.texts(css("#pinned .token")).join(" ") == "Card Tag Cash Cash Tag Cash Card Card"
  expect tab.texts(css("#trial .token")).join(" ") == "Cash Cash Card Closed Cash Card Tag Tag"
  queued = tab.texts(css("#pinned .queued")).filter_map(it => it.to_int()).sum()
  expect queued > 0 and tab.count(css("#pinned .car")) == queued
}
