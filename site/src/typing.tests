import test_tabs { BrowserTab, css, open_blank_tab }
import ./helpers { pinned_lanes, sample_trial, text_of, trial_lanes }

with test_tabs

fn open_touch_screen(width: Int) -> BrowserTab {
  tab = open_blank_tab()
  tab.add_touch_screen()
  tab.resize(width, 1180)
  tab.visit("/")
  tab
}

fn tap_and_type(tab: BrowserTab, field: Str, text: Str) {
  tab.tap(field)
  tab.type(field, text)
}

test "by touch, a slider overrides a number that was typed before it, and that's what is pinned" {
  set_time_limit(120s)
  tab = open_touch_screen(each(820, 390))
  tap_and_type(tab, "Vehicles", "2400")
  width = tab.bounding_box("Vehicles slider").width
  tab.finger_down("Vehicles slider", width / 2.0, 14.0)
  tab.finger_move("Vehicles slider", width, 14.0)
  tab.finger_up()
  expect tab.value("Vehicles") == "6000"

  tab.tap("Pin this plan")
  for _ in 0..2 {
    expect text_of(tab, ".tally span:first-child") == "6,000 arrived 6,000 arrived"
    expect text_of(tab, ".totals div:first-child dd") == "20 min 16 sec 20 min 16 sec"
    tab.reload()
  }
}

test "by touch, typed lanes are a step of their own, before the slider's" {
  set_time_limit(120s)
  tab = open_touch_screen(each(820, 390))
  tap_and_type(tab, "Lanes", "6")
  tab.finger_down("Lanes slider", tab.bounding_box("Lanes slider").width - 2.0, 14.0)
  tab.finger_up()
  six = "Cash Cash Card Closed Cash Card"
  ten = "{six} Closed Closed Closed Closed"
  expect trial_lanes(tab) == ten

  tab.tap("Pin this plan")
  expect pinned_lanes(tab) == ten and trial_lanes(tab) == ten
  for lanes in [ten, six, sample_trial] {
    tab.tap("Undo")
    expect trial_lanes(tab) == lanes
  }
}

test "by touch, a typed number is entered before a marker is dragged" {
  set_time_limit(120s)
  tab = open_touch_screen(each(820, 390))
  tap_and_type(tab, "Vehicles", "2400")
  tab.finger_down("Cash marker", 20.0, 20.0)
  tab.finger_move(css("#lane-4"), 10.0, 15.0)
  tab.finger_up()
  expect text_of(tab, "#trial .totals dd") == "8 sec 122"
  tab.tap(css("h1"))
  expect text_of(tab, "#trial .totals dd") == "8 sec 122"

  for (vehicles, totals) in [("2400", "13 sec 76"), ("3000", "56 sec 76")] {
    tab.tap("Undo")
    expect trial_lanes(tab) == sample_trial and tab.value("Vehicles") == vehicles
    expect text_of(tab, "#trial .totals dd") == totals
  }
}
