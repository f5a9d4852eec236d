import test_tabs { BrowserTab, css, open_tab, role }
import ./helpers {
  crossings_in, enter_in, sample_trial, set_lane, text_of, toggle_holds, toggle_stairs, totals_in,
  trial_lanes,
}

with test_tabs

const why_not = "Lane 4 is held. Release it in its menu to change its marker."

fn expect_sample_trial(tab: BrowserTab) {
  expect trial_lanes(tab) == sample_trial and tab.count(css(".aim")) == 0
  expect totals_in(tab, "trial") == ["56 sec", "76"]
}

// One Undo has to release the hold, so the refusal can't have been a step.
fn expect_refused(tab: BrowserTab) {
  expect_sample_trial(tab)
  expect tab.is_visible(why_not) and not tab.is_visible(role(:menu))
  expect tab.count(css(".lock")) == 1 and tab.count(css("#lane-4 .lock")) == 1
  tab.click("Undo")
  expect tab.count(css(".lock")) == 0 and tab.is_disabled("Undo")
}

test "a drag onto a held lane, or from it, shows nothing and does nothing" {
  set_time_limit(120s)
  tab = open_tab("/")
  toggle_holds(tab, [4])
  (from, to) = each(("#tray-cash", "#lane-4"), ("#lane-1", "#lane-4"), ("#lane-4", "#lane-1"))
  tab.hover(css(from))
  tab.pointer_down()
  tab.point_at(css(to), 15.0, 25.0)
  expect_sample_trial(tab)
  tab.pointer_up()
  expect_refused(tab)
}

test "a held lane takes no marker from its menu, or by a click" {
  tab = open_tab("/")
  toggle_holds(tab, [4])
  set_lane(tab, 4, "Closed")
  expect not tab.is_visible(why_not)
  if each(true, false) {
    set_lane(tab, 4, "Cash")
  } else {
    tab.click("Cash marker")
    tab.click("Put Cash on lane 4")
  }

  expect_refused(tab)
}

test "the keys can hold a lane, give it stairs and release it" {
  tab = open_tab("/")
  tab.press_in("Lane 4: Closed", "enter")
  for key in ["end", "enter", "up", "enter", "escape"] { tab.press(key) }
  expect tab.is_focused("Lane 4: Closed, held") and tab.count(css(".stairs")) == 1

  for key in ["enter", "end", "up", "enter", "home", "enter"] { tab.press(key) }
  expect tab.is_focused("Lane 4: Cash") and tab.count(css(".stairs")) == 1
}

test "a finger can move the building, hold a lane and give it stairs, on a phone" {
  tab = open_tab("/")
  tab.resize(320, 640)
  enter_in(tab, "Lanes", "10")
  tab.tap("Building on the right")
  tab.tap("Lane 1: Cash")
  tab.tap("Hold this lane")
  tab.tap(role(:menuitemradio, "Cash"))
  tab.tap("Lane 1: Cash, held")
  tab.tap("Stairs to the tunnel")
  expect text_of(tab, "#trial .ways-in") == "Building on the right, with stairs at lane 1."
  expect tab.count(css(".toast")) == 0 and not tab.overflows_horizontally(css("html"))
}

test "a lane that's removed loses its stairs and its hold, until that's undone" {
  tab = open_tab("/")
  enter_in(tab, "Lanes", "10")
  set_lane(tab, 10, "Card")
  toggle_stairs(tab, [10])
  toggle_holds(tab, [10])
  expect totals_in(tab, "trial") == ["26 sec", "70"]

  enter_in(tab, "Lanes", "9")
  enter_in(tab, "Lanes", "10")
  expect tab.is_visible("Lane 10: Closed") and tab.count(css(".stairs, .lock")) == 0
  expect crossings_in(tab, "trial") == "76"

  tab.click("Undo")
  tab.click("Undo")
  expect tab.is_visible("Lane 10: Card, held")
  expect text_of(tab, "#trial .ways-in") == "Building on the left, with stairs at lane 10."
}

test "a lock doesn't hide the stairs beside it" {
  tab = open_tab("/")
  toggle_holds(tab, [2])
  toggle_stairs(tab, [2, 3])
  for width in [1280, 320] {
    tab.resize(width, 800)
    lock = tab.bounding_box(css(".lock"))
    expect tab.bounding_boxes(css(".stairs")).map(it => it.overlaps(lock)) == [false, false]
  }
}
