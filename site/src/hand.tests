import test_tabs { BrowserTab, css, open_tab, role, wait }
import ./helpers {
  average_in, drawing_in, middle, pinned_lanes, pinned_waits, sample_pinned, sample_pinned_waits,
  sample_trial, sample_trial_waits, set_lane, start_dragging, text_of, trial_lanes, trial_waits,
}

with test_tabs

test "a drag shows its result before the drop, and is one step to undo" {
  tab = open_tab("/")
  start_dragging(tab)
  expect trial_lanes(tab) == "Cash Closed Card Closed Cash Card Tag Tag"
  expect tab.is_disabled("Undo") and tab.count(css(".dragged")) == 1

  // Up where the road is narrow, this is lane 1.
  tab.point_at(drawing_in("trial"), 235.0, 30.0)
  tab.pointer_up()
  expect trial_lanes(tab) == "Closed Cash Card Closed Cash Card Tag Tag"
  expect tab.count(css(".dragged, .target, .aim")) == 0
  tab.click("Undo")
  expect trial_lanes(tab) == sample_trial and tab.is_disabled("Undo")
}

test "dragging one lane's marker to another swaps them" {
  tab = open_tab("/")
  tab.drag("Lane 1: Cash", "Lane 8: Tag")
  expect trial_lanes(tab) == "Tag Cash Card Closed Cash Card Tag Cash"
  expect not tab.is_visible(role(:menu))
}

test "a drop on the pinned plan or beside the road changes nothing" {
  tab = open_tab("/")
  start_dragging(tab)
  (panel, y) = each(("pinned", 430.0), ("trial", 30.0))
  tab.point_at(drawing_in(panel), 190.0, y)
  tab.pointer_up()
  expect pinned_lanes(tab) == sample_pinned and trial_lanes(tab) == sample_trial
}

test "Escape abandons a drag" {
  tab = open_tab("/")
  before = text_of(tab, "#trial")
  start_dragging(tab)
  tab.press("escape")
  tab.pointer_up()
  expect text_of(tab, "#trial") == before and tab.is_disabled("Undo")
}

test "a finger can drag, be interrupted, and tap for the menu" {
  tab = open_tab("/")
  tab.finger_down("Tag marker", 20.0, 20.0)
  tab.finger_move(drawing_in("trial"), 190.0, 430.0)
  tab.cancel_touch()
  expect trial_lanes(tab) == sample_trial

  tab.finger_down("Tag marker", 20.0, 20.0)
  tab.finger_move(drawing_in("trial"), 190.0, 430.0)
  tab.finger_up()
  tab.tap("Lane 2: Tag")
  expect tab.is_visible(role(:menu))
}

test "a marker can be clicked and then its lane, or placed by keys" {
  tab = open_tab("/")
  tab.click("Card marker")
  tab.click("Put Card on lane 4")
  expect tab.is_focused("Lane 4: Card")

  tab.press_in("Tag marker", "enter")
  tab.press("tab")
  tab.press("enter")
  expect trial_lanes(tab) == "Cash Tag Card Card Cash Card Tag Tag"
}

test "a clicked marker goes back at a second click, or at Escape" {
  tab = open_tab("/")
  tab.click("Card marker")
  expect tab.count(css(".target")) == 8
  if each(true, false) { tab.click("Card marker") } else { tab.press("escape") }
  expect tab.count(css(".target")) == 0
}

test "a marker lands on the lane that was shown, though the page has scrolled under it" {
  tab = open_tab("/")
  start_dragging(tab)
  tab.point_at(drawing_in("trial"), 235.0, 30.0)
  for _ in 0..7 { tab.press("down") }
  wait(1s)
  expect tab.bounding_box(css("h1")).y < 0.0
  shown = trial_lanes(tab)
  tab.pointer_up()
  expect shown != sample_trial and trial_lanes(tab) == shown
}

test "however the page moves during a drag, the lane under the pointer is shown and then changed" {
  set_time_limit(120s)
  tab = open_tab("/")
  start_dragging(tab)
  x = each(245.0, 355.0)
  if each(true, false) {
    tab.point_at(drawing_in("trial"), x, 30.0)
    for _ in 0..7 { tab.press("down") }
  } else {
    tab.point_at(drawing_in("trial"), x, 330.0)
    tab.resize(1180, 800)
  }

  wait(1s)
  dragged = tab.bounding_box(css(".dragged"))
  pointer_x = middle(dragged)
  lane = tab.bounding_boxes(css("#trial .lane")).find_last_where(it => it.x <= pointer_x)
    else panic("the pointer has left the road")
  var expected = sample_trial.words().list()
  expected[lane] = "Closed"
  expect trial_lanes(tab) == expected.join(" ")
  tab.pointer_up()
  expect trial_lanes(tab) == expected.join(" ")
}

test "a marker that's dragged back to the tray is put down" {
  tab = open_tab("/")
  start_dragging(tab)
  tab.point_at("Closed marker", 20.0, 20.0)
  tab.pointer_up()
  expect tab.count(css(".target")) == 0
}

test "a drag that comes to nothing leaves the page as it was, wherever it began and ended" {
  set_time_limit(120s)
  tab = open_tab("/")
  for start in [css("#tray-closed"), css("#lane-1")] {
    for (end, is_escaped) in [
      (start, false),
      (start, true),
      ("Pin this plan", false),
      ("Card marker", false),
      ("Lane 3: Card", true),
    ] {
      tab.hover(start)
      tab.pointer_down()
      tab.point_at(drawing_in("trial"), 460.0, 200.0)
      if is_escaped { tab.press("escape") }
      tab.point_at(end, 15.0, 15.0)
      tab.pointer_up()
      expect tab.count(css(".dragged, .target, .aim")) == 0 and not tab.is_visible(role(:menu))
      expect trial_lanes(tab) == sample_trial and tab.is_disabled("Undo")
    }
  }

  tab.click("Closed marker")
  expect tab.count(css(".target")) == 8
}

test "markers land on the right lanes when the building has moved the road" {
  tab = open_tab("/")
  tab.click("Building on the right")
  tab.drag("Lane 1: Cash", "Lane 8: Tag")
  tab.drag("Closed marker", "Lane 2: Cash")
  expect trial_lanes(tab) == "Tag Closed Card Closed Cash Card Tag Cash"
}

fn expect_waits(tab: BrowserTab, by_payment: Str, average: Str) {
  expect trial_waits(tab) == by_payment and pinned_waits(tab) == sample_pinned_waits
  expect average_in(tab, "trial") == average
}

test "the trial's wait for each payment follows a marker before it's dropped" {
  tab = open_tab("/")
  tab.hover("Cash marker")
  tab.pointer_down()
  tab.hover(css("#lane-4"))
  expect tab.is_disabled("Undo")
  expect_waits(tab, "Cash 28 sec · Card 9 sec · Tag 9 sec", "13 sec")

  tab.pointer_up()
  set_lane(tab, 4, "Card")
  expect_waits(tab, "Cash 1 min 40 sec · Card 6 sec · Tag 9 sec", "29 sec")

  tab.click("Undo")
  tab.click("Undo")
  expect_waits(tab, sample_trial_waits, "56 sec")
}
