import test_tabs { BrowserTab, css, open_tab }
import ./helpers { enter_in, set_lane, set_lanes, text_of }

with test_tabs

fn expect_below_totals(tab: BrowserTab, panel: Str) {
  totals = tab.bounding_box(css("#{panel} .totals"))
  for note in tab.bounding_boxes(css("#{panel} .note")) {
    expect note.y >= totals.y + totals.height
  }
}

test "on the narrowest phone, the worst queue's note is below the totals" {
  tab = open_tab("/")
  tab.resize(320, 800)
  enter_in(tab, "Vehicles", "6000")
  expect text_of(tab, "#trial .queue-note")
    == "Worst queue Drivers in lane 5 wait up to 1 hr 7 min."
  expect tab.texts(css("#trial .totals dd")) == ["20 min 16 sec", "76"]
  expect_below_totals(tab, "trial")
}

// A scroll bar can leave 305 of 320 pixels. At 704 and 1,056, a new column narrows the panels
// again.
const widths = [305, 320, 340, 360, 390, 430, 703, 704, 760, 1055, 1056, 1280, 1920]

fn expect_clear_at_every_width(tab: BrowserTab) {
  tab.click("Pin this plan")
  for width in widths {
    tab.resize(width, 800)
    expect_below_totals(tab, "pinned")
    expect_below_totals(tab, "trial")
  }
}

test "the longest notes are below the totals, on either side of the road and at every width" {
  set_time_limit(120s)
  tab = open_tab("/")
  enter_in(tab, "Lanes", "4")
  set_lanes(tab, "Closed Closed Closed")
  enter_in(tab, "Lanes", "10")
  enter_in(tab, "Vehicles", "6000")
  expect tab.has_text(css("#trial .stranded-note"), "No cash, card or tag lane for 6,000")
  expect_clear_at_every_width(tab)

  enter_in(tab, "Vehicles", "2500")
  for lane in [1, 10] {
    set_lane(tab, lane, "Card")
    expect tab.count(css("#trial .beside")) == 2
    expect_clear_at_every_width(tab)
    set_lane(tab, lane, "Closed")
  }
}
