import test_tabs { BrowserTab, css, open_tab }
import ./helpers { average_in, enter_in, set_lane, set_lanes, text_of, totals_in, trial_waits }

with test_tabs

fn expect_below_totals(tab: BrowserTab, panel: Str) {
  totals = tab.bounding_box(css("#{panel} .totals"))
  waits = tab.bounding_box(css("#{panel} .payment-waits"))
  for note in tab.bounding_boxes(css("#{panel} .note")) {
    expect note.y >= totals.y + totals.height and note.y >= waits.y + waits.height
  }
}

test "on the narrowest phone, the worst queue's note is below the totals" {
  tab = open_tab("/")
  tab.resize(320, 800)
  enter_in(tab, "Vehicles", "6000")
  expect text_of(tab, "#trial .queue-note")
    == "Worst queue Drivers in lane 5 wait up to 1 hr 7 min."
  expect totals_in(tab, "trial") == ["20 min 16 sec", "76"]
  expect_below_totals(tab, "trial")
}

// A scroll bar can leave 305 of 320 pixels. At 704 and 1,056, a new column narrows the panels
// again.
const widths = [305, 320, 340, 360, 390, 430, 703, 704, 760, 1055, 1056, 1280, 1920]

fn expect_clear_at_every_width(tab: BrowserTab) {
  tab.click("Pin this plan")
  for width in widths {
    tab.resize(width, 800)
    expect_below_totals(tab, "pinned")
    expect_below_totals(tab, "trial")
  }
}

test "the longest notes are below the totals, on either side of the road and at every width" {
  set_time_limit(120s)
  tab = open_tab("/")
  enter_in(tab, "Lanes", "4")
  set_lanes(tab, "Closed Closed Closed")
  enter_in(tab, "Lanes", "10")
  enter_in(tab, "Vehicles", "6000")
  expect tab.has_text(css("#trial .stranded-note"), "No cash, card or tag lane for 6,000")
  expect_clear_at_every_width(tab)

  enter_in(tab, "Vehicles", "2500")
  for lane in [1, 10] {
    set_lane(tab, lane, "Card")
    expect tab.count(css("#trial .beside")) == 2
    expect_clear_at_every_width(tab)
    set_lane(tab, lane, "Closed")
  }
}

fn drawing_offset(tab: BrowserTab, panel: Str) -> F64 {
  tab.bounding_box(css("#{panel} .drawing")).y - tab.bounding_box(css("#{panel} h2")).y
}

// The pinned panel has to be the sample still, so that it shows where a drawing begins.
fn expect_waits_to_fit(tab: BrowserTab) {
  line = tab.bounding_box(css("#trial .payment-waits"))
  panel = tab.bounding_box(css("#trial"))
  parts = tab.bounding_boxes(css("#trial .payment-waits span"))
  expect parts.size == 3
  for part in parts {
    expect panel.x <= part.x and part.x + part.width <= panel.x + panel.width
    expect line.y <= part.y and part.y + part.height <= line.y + line.height
  }

  expect_below_totals(tab, "trial")
  expect drawing_offset(tab, "trial") == drawing_offset(tab, "pinned")
}

test "waits of hours can be read, clear the notes and leave the drawing where it was" {
  set_time_limit(120s)
  tab = open_tab("/")
  tab.resize(each(320, 768, 1440), 800)
  before = drawing_offset(tab, "trial")
  enter_in(tab, "Vehicles", "6000")
  enter_in(tab, "Lanes", "4")
  set_lanes(tab, "Cash Closed Closed Tag")
  expect trial_waits(tab) == "Cash 4 hr 43 min · Card 4 hr 45 min · Tag 46 min 30 sec"
  expect average_in(tab, "trial") == "2 hr 43 min"
  expect_waits_to_fit(tab)
  expect drawing_offset(tab, "trial") == before
}

test "neither the longest line of waits nor three dashes moves the drawing, at any width" {
  set_time_limit(120s)
  tab = open_tab("/")
  enter_in(tab, "Vehicles", "6000")
  set_lane(tab, 8, "Closed")

  // No wait is written any longer than these.
  expect trial_waits(tab) == "Cash 33 min 13 sec · Card 32 min 16 sec · Tag 46 min 30 sec"
  if each(false, true) { set_lane(tab, 7, "Closed") }

  // At 448, a panel is just wide enough to stop keeping room for the line to wrap.
  for width in widths[..] + [447, 448] {
    tab.resize(width, 800)
    expect_waits_to_fit(tab)
  }
}
