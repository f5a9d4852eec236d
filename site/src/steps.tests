import test_tabs { BrowserTab, css, open_tab }
import ./helpers { enter_in, pinned_lanes, sample_pinned, sample_trial, set_lane, shares, text_of }
import ./settings { Setting }

with test_tabs

test "choosing the marker that's already there leaves nothing to undo" {
  tab = open_tab("/")
  set_lane(tab, 1, "Cash")
  expect tab.is_disabled("Undo")
}

fn repeat_key(tab: BrowserTab, key: Str, repeats: Int) {
  tab.key_down(key)
  for _ in 0..repeats { tab.key_repeat(key) }
  tab.key_up(key)
}

test "an arrow key that repeats for a thousand vehicles is one step" {
  set_time_limit(300s)
  tab = open_tab("/")
  tab.click("Pin this plan")
  tab.click("Reset to sample")
  tab.focus("Vehicles slider")
  repeat_key(tab, "right", 999)
  expect tab.value("Vehicles") == "4000"

  tab.click("Undo")
  expect tab.value("Vehicles") == "3000" and pinned_lanes(tab) == sample_pinned
  tab.click("Undo")
  expect pinned_lanes(tab) == sample_trial
  tab.click("Redo")
  tab.click("Redo")
  expect tab.value("Vehicles") == "4000"
}

test "one Ctrl+Z brings back all the shares that a repeating key moved" {
  set_time_limit(120s)
  tab = open_tab("/")
  tab.focus("Cash % slider")
  repeat_key(tab, "right", 80)
  expect shares(tab) == ["100", "0", "0"]
  tab.press("ctrl+z")
  expect shares(tab) == ["23", "26", "51"] and tab.is_disabled("Undo")
}

test "separate presses of an arrow key are separate steps" {
  tab = open_tab("/")
  for _ in 0..3 { tab.press_in("Vehicles slider", "right") }
  expect tab.value("Vehicles") == "3003"
  tab.click("Undo")
  expect tab.value("Vehicles") == "3002"
}

test "on any slider, each press of a key is one step, and the figures follow while it's down" {
  set_time_limit(300s)
  tab = open_tab("/")
  (there, back) = each(("left", "right"), ("down", "up"), ("pagedown", "pageup"))
  for setting in Setting.all {
    slider = "{setting.label} slider"
    var shown: List<Text> = [text_of(tab, "#trial")]
    enter_in(tab, slider, "{setting.most}")
    if setting != :collectors { shown.push(text_of(tab, "#trial")) }

    for (key, repeats) in [(there, 2), (there, 0), (there, 1), (back, 20)] {
      tab.key_down(key)
      for _ in 0..repeats { tab.key_repeat(key) }
      expect text_of(tab, "#trial") != shown.last()
        and tab.value(setting.label) == tab.value(slider)
      shown.push(text_of(tab, "#trial"))
      tab.key_up(key)
      expect text_of(tab, "#trial") == shown.last()
    }

    for expected in reverse shown[..shown.size - 1] {
      tab.click("Undo")
      expect text_of(tab, "#trial") == expected
    }

    expect tab.is_disabled("Undo")
  }
}

test "a repeating key's step never takes in a change that's made some other way" {
  set_time_limit(120s)
  tab = open_tab("/")
  tab.focus("Breaks slider")
  tab.key_down("right")
  tab.key_repeat("right")
  tab.finger_down("Cash marker", 20.0, 20.0)
  tab.finger_move(css("#lane-4"), 10.0, 15.0)
  tab.finger_up()
  for _ in 0..2 { tab.key_repeat("right") }
  tab.key_up("right")
  tab.type("Breaks slider", "12")

  for (breaks, marker) in [("7", "Cash"), ("5", "Cash"), ("5", "Closed"), ("3", "Closed")] {
    tab.click("Undo")
    expect tab.value("Breaks") == breaks and tab.is_visible("Lane 4: {marker}")
  }
}

test "a key that repeats on one slider doesn't take in a change to another" {
  tab = open_tab("/")
  tab.focus("Breaks slider")
  tab.key_down("right")
  tab.key_repeat("right")
  tab.type("Cash drops slider", "9")
  tab.key_up("right")

  tab.click("Undo")
  expect tab.value("Breaks") == "5" and tab.value("Cash drops") == "2"
}

test "if another tab saves while a key is down, Undo goes back to that save and no further" {
  (first, second) = (open_tab("/"), open_tab("/"))
  first.focus("Breaks slider")
  first.key_down("right")
  first.key_repeat("right")
  second.click("Pin this plan")
  for _ in 0..2 { first.key_repeat("right") }
  first.key_up("right")
  expect first.value("Breaks") == "7"

  first.click("Undo")
  expect first.value("Breaks") == "5" and pinned_lanes(first) == sample_trial
  expect first.is_disabled("Undo")
}
