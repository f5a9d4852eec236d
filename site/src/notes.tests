import test_tabs { BrowserTab, css, open_tab }
import ./helpers { enter_in, text_of }

with test_tabs

fn expect_below_totals(tab: BrowserTab, panel: Str) {
  totals = tab.bounding_box(css("#{panel} .totals"))
  for note in tab.bounding_boxes(css("#{panel} .note")) {
    expect note.y >= totals.y + totals.height
  }
}

test "on the narrowest phone, the worst queue's note is below the totals" {
  tab = open_tab("/")
  tab.resize(320, 800)
  enter_in(tab, "Vehicles", "6000")
  expect text_of(tab, "#trial .queue-note")
    == "Worst queue Drivers in lane 5 wait up to 1 hr 7 min."
  expect tab.texts(css("#trial .totals dd")) == ["20 min 16 sec", "76"]
  expect_below_totals(tab, "trial")
}
