import test_tabs { css, open_tab, wait }
import ./helpers { overload_one_booth, set_lane, tally_in, text_of, totals_in }

with test_tabs

test "partway through, the drawing counts what has arrived and the totals keep the hour" {
  tab = open_tab("/")
  overload_one_booth(tab)
  tab.type("Minute of the hour", "4")
  expect tally_in(tab, "trial") == "At 4 min: 20 arrived = 15 served + 5 queued + 0 with no lane"
  expect tab.count(css("#trial .car")) == 5
  expect totals_in(tab, "trial") == ["9 min 58 sec", "22"]
}

test "the hour plays from its start, can be paused, and ends where it began" {
  tab = open_tab("/")
  before = text_of(tab, ".panel")
  tab.click("Play")
  wait(1550ms)
  tab.click("Pause")
  wait(5s)
  expect tab.value("Minute of the hour") == "10"

  tab.type("Minute of the hour", "55")
  tab.click("Play")
  wait(1s)
  expect tab.is_visible("Play") and text_of(tab, ".panel") == before
}

test "an edit and its Undo leave the replay where it is" {
  tab = open_tab("/")
  tab.type("Minute of the hour", "20")
  before = "At 20 min: 1,000 arrived = 959 served + 41 queued + 0 with no lane"
  expect tally_in(tab, "trial") == before
  expect text_of(tab, "#trial .queue-note")
    == "Worst queue Drivers in lane 5 wait up to 2 min 56 sec."

  set_lane(tab, 4, "Cash")
  expect tally_in(tab, "trial")
    == "At 20 min: 1,000 arrived = 984 served + 16 queued + 0 with no lane"
  expect text_of(tab, "#trial .queue-note")
    == "Worst queue Drivers in lane 5 wait up to 1 min 14 sec."
  expect totals_in(tab, "trial") == ["13 sec", "122"]

  tab.click("Undo")
  expect tally_in(tab, "trial") == before and tab.value("Minute of the hour") == "20"
}
