import test_tabs { BrowserTab, css, open_blank_tab, open_tab }
import ./helpers {
  arrived_in, average_in, cash_in_lane_4, enter_in, pinned_lanes, sample_trial, set_lane, text_of,
  totals_in, trial_lanes,
}
import ./settings { Setting }

with test_tabs

test "a number out of range is refused, with the reason" {
  tab = open_tab("/")
  enter_in(tab, "Vehicles", each("6001", "-1"))
  expect tab.is_visible("Vehicles must be from 0 to 6,000.")
  expect tab.value("Vehicles") == "3000" and tab.is_disabled("Undo")
}

test "each setting names its own range when it refuses a number" {
  tab = open_tab("/")
  for (field, text, reason) in [
    ("Lanes", "11", "Lanes must be from 4 to 10."),
    ("Tag %", "101", "Tag % must be from 0 to 100."),
    ("Cash drops", "13", "Cash drops must be from 0 to 12."),
  ] {
    enter_in(tab, field, text)
    expect tab.is_visible(reason)
  }

  expect ["Lanes", "Tag %", "Cash drops"].map(it => tab.value(it)) == ["8", "51", "2"]
  expect tab.is_disabled("Undo")
}

test "a field that's left blank or unreadable goes back to its number" {
  tab = open_tab("/")
  tab.type("Vehicles", each("", "lots", "2.5"))
  tab.focus("Breaks")
  expect tab.value("Vehicles") == "3000" and tab.is_disabled("Undo")
}

fn open_touch_screen(width: Int) -> BrowserTab {
  tab = open_blank_tab()
  tab.add_touch_screen()
  tab.resize(width, 1180)
  tab.visit("/")
  tab
}

fn tap_and_type(tab: BrowserTab, field: Str, text: Str) {
  tab.tap(field)
  tab.type(field, text)
}

test "by touch, a slider overrides a number that was typed before it, and that's what is pinned" {
  set_time_limit(120s)
  tab = open_touch_screen(each(820, 390))
  tap_and_type(tab, "Vehicles", "2400")
  width = tab.bounding_box("Vehicles slider").width
  tab.finger_down("Vehicles slider", width / 2.0, 14.0)
  tab.finger_move("Vehicles slider", width, 14.0)
  tab.finger_up()
  expect tab.value("Vehicles") == "6000"

  tab.tap("Pin this plan")
  for _ in 0..2 {
    for panel in ["pinned", "trial"] {
      expect arrived_in(tab, panel) == "6,000 arrived" and average_in(tab, panel) == "20 min 16 sec"
    }

    tab.reload()
  }
}

test "by touch, typed lanes are a step of their own, before the slider's" {
  set_time_limit(120s)
  tab = open_touch_screen(each(820, 390))
  tap_and_type(tab, "Lanes", "6")
  tab.finger_down("Lanes slider", tab.bounding_box("Lanes slider").width - 2.0, 14.0)
  tab.finger_up()
  six = "Cash Cash Card Closed Cash Card"
  ten = "{six} Closed Closed Closed Closed"
  expect trial_lanes(tab) == ten

  tab.tap("Pin this plan")
  expect pinned_lanes(tab) == ten and trial_lanes(tab) == ten
  for lanes in [ten, six, sample_trial] {
    tab.tap("Undo")
    expect trial_lanes(tab) == lanes
  }
}

test "by touch, a typed number is entered before a marker is dragged" {
  set_time_limit(120s)
  tab = open_touch_screen(each(820, 390))
  tap_and_type(tab, "Vehicles", "2400")
  tab.finger_down("Cash marker", 20.0, 20.0)
  tab.finger_move(css("#lane-4"), 10.0, 15.0)
  tab.finger_up()
  expect totals_in(tab, "trial") == ["8 sec", "122"]
  tab.tap(css("h1"))
  expect totals_in(tab, "trial") == ["8 sec", "122"]

  for (vehicles, average) in [("2400", "13 sec"), ("3000", "56 sec")] {
    tab.tap("Undo")
    expect trial_lanes(tab) == sample_trial and tab.value("Vehicles") == vehicles
    expect totals_in(tab, "trial") == [average, "76"]
  }
}

// Some typing, and then a press that moves from the middle of one control to `x` in another.
data Gesture { field: Text, text: Text, from: Text, to: Text, x: F64 = 15.0 }

fn gestures() -> List<Gesture> {
  var all = List<Gesture>()
  for setting in Setting.all {
    slider = "{setting.label} slider"
    all.push(Gesture { field: setting.label, text: "7", from: slider, to: slider, x: 1.0 })
  }

  for (field, text) in [("Vehicles", "900"), ("Lanes", "5"), ("Breaks", "13"), ("Breaks", "lots")] {
    for (from, to) in [
      ("Card % slider", "Card % slider"),
      ("Minute of the hour", "Minute of the hour"),
      ("Tag marker", css("#lane-2")),
      (css("#lane-3"), css("#lane-1")),
      (css("#lane-8"), css("#lane-1")),
    ] {
      all.push(Gesture { field, text, from, to })
    }
  }

  all
}

fn perform(tab: BrowserTab, gesture: Gesture, by_touch: Bool) {
  box = tab.bounding_box(gesture.from)
  if by_touch {
    tap_and_type(tab, gesture.field, gesture.text)
    tab.finger_down(gesture.from, box.width / 2.0, 14.0)
    tab.finger_move(gesture.to, gesture.x, 14.0)
    tab.finger_up()
  } else {
    tab.click(gesture.field)
    tab.type(gesture.field, gesture.text)
    tab.point_at(gesture.from, box.width / 2.0, 14.0)
    tab.pointer_down()
    tab.point_at(gesture.to, gesture.x, 14.0)
    tab.pointer_up()
  }
}

fn trial_and_fields(tab: BrowserTab) -> Text {
  "{text_of(tab, "#trial")} {Setting.all.map(it => tab.value(it.label)).join(" ")}"
}

// What shows now, and after each Undo that there is.
fn undo_all(tab: BrowserTab) -> List<Text> {
  var seen: List<Text> = [trial_and_fields(tab)]
  while tab.is_enabled("Undo") {
    tab.click("Undo")
    seen.push(trial_and_fields(tab))
  }

  seen
}

test "whatever has been typed, a finger on any slider or marker ends as a mouse does" {
  set_time_limit(300s)
  (touched, clicked) = (open_touch_screen(820), open_tab("/", browser: "laptop"))
  clicked.resize(820, 1180)
  for gesture in gestures() {
    perform(touched, gesture, true)
    perform(clicked, gesture, false)
    expect (gesture, undo_all(touched)) == (gesture, undo_all(clicked))
  }
}

test "the keys undo and redo any setting, from the control that set it" {
  set_time_limit(120s)
  tab = open_tab("/")
  before = text_of(tab, ".panel")
  for setting in Setting.all {
    number = tab.value(setting.label)
    for control in ["{setting.label}", "{setting.label} slider"] {
      enter_in(tab, control, "5")
      after = text_of(tab, ".panel")
      expect after != before
      tab.press_in(control, "ctrl+z")
      expect text_of(tab, ".panel") == before and tab.value(control) == number
      tab.press_in(control, "ctrl+shift+z")
      expect text_of(tab, ".panel") == after and tab.value(control) == "5"
      tab.click("Undo")
    }
  }
}

fn arrived_and_wait(tab: BrowserTab) -> Text {
  "{average_in(tab, "trial")} {arrived_in(tab, "trial")}"
}

test "the keys undo and redo a number that was entered as the page writes it" {
  tab = open_tab("/")
  enter_in(tab, "Vehicles", "2,400")
  expect arrived_and_wait(tab) == "13 sec 2,400 arrived"
  tab.press("ctrl+z")
  expect tab.value("Vehicles") == "3000" and arrived_and_wait(tab) == "56 sec 3,000 arrived"
  tab.press("ctrl+shift+z")
  expect arrived_and_wait(tab) == "13 sec 2,400 arrived"
}

test "Ctrl+Z brings back the lanes that a typed number removed, even with a zero or a space" {
  tab = open_tab("/")
  enter_in(tab, "Lanes", each("4", "04", "4 "))
  tab.press("ctrl+z")
  tab.press("tab")
  expect trial_lanes(tab) == sample_trial and tab.is_enabled("Redo")
}

test "Ctrl+Z undoes just the typing of a number that hasn't been entered" {
  tab = open_tab("/")
  set_lane(tab, 4, "Cash")
  tab.click("Pin this plan")
  tab.type("Vehicles", each("12", "24", "3,000", "", "lots"))
  tab.press("ctrl+z")
  expect tab.value("Vehicles") == "3000"
  expect pinned_lanes(tab) == cash_in_lane_4 and trial_lanes(tab) == cash_in_lane_4
}

// What shows after each key, when the text is typed after one earlier step.
fn after_keys(tab: BrowserTab, field: Str, text: Str, keys: Str) -> List<Text> {
  tab.click("Reset to sample")
  tab.reload()
  set_lane(tab, 4, "Cash")
  tab.type(field, text)
  keys.words().list().map(key => {
    tab.press(key)
    "{trial_and_fields(tab)} {tab.is_enabled("Undo")} {tab.is_enabled("Redo")}"
  })
}

test "however a number was written, the keys then do what they do after plain digits" {
  set_time_limit(300s)
  keys = each(
    "enter ctrl+z ctrl+z ctrl+shift+z ctrl+shift+z tab",
    "tab shift+tab ctrl+z ctrl+shift+z tab",
    "enter 1 ctrl+z ctrl+z ctrl+shift+z tab",
  )

  tab = open_tab("/")
  set_lane(tab, 4, "Cash")
  for (field, digits, spellings) in [
    ("Vehicles", "2400", "2,400|+2400|２４００"),
    ("Vehicles", "3000", "3,000| 3000"),
    ("Lanes", "4", "04|4 "),
    ("Cash %", "0", "00|-0"),
  ] {
    expected = after_keys(tab, field, digits, keys)
    for text in spellings.split('|') {
      expect (text, after_keys(tab, field, text, keys)) == (text, expected)
    }
  }
}
