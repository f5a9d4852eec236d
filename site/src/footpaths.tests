import test_tabs { BrowserTab, css, open_tab }
import ./helpers { enter_in, text_of }

with test_tabs

// How many live lanes are marked on the way to each of the sample trial's booths.
fn marks(tab: BrowserTab) -> List<Int> {
  [1, 2, 3, 5, 6].map(booth => tab.count(css("#trial [data-booth='{booth}'] .crossing")))
}

fn building_side(tab: BrowserTab, panel: Str) -> Str {
  building = tab.bounding_box(css("#{panel} .building"))
  lanes = tab.bounding_box(css("#{panel} .marker-row"))
  if building.x + building.width < lanes.x { return "left" }
  if building.x > lanes.x + lanes.width { "right" } else { "on the road" }
}

test "with the building on the right, the headline judges both sets of lanes from there" {
  tab = open_tab("/")
  tab.click("Building on the right")
  expect marks(tab) == [7, 6, 5, 4, 3]
  expect tab.texts(css(".totals dd")) == ["32 sec", "178", "56 sec", "218"]
  expect text_of(tab, "#trial .walk-note")
    == "Riskiest walk Lane 1’s collector crosses 7 live lanes each way on 5 trips: 70 crossings a shift."
  expected = "The trial plan adds 12 live-lane crossings a shift, "
    + "and costs the average driver 24 sec more"
  expect text_of(tab, "h1") == expected
  expect text_of(tab, ".caution")
    == "The headline uses the trial’s building and stairs for both plans. "
      + "The pinned lanes would then have an average wait of 32 sec, with 206 crossings. "
      + "The pinned panel keeps its own building and stairs. Give it the trial’s"
  expect building_side(tab, "pinned") == "left" and building_side(tab, "trial") == "right"

  tab.click("Give it the trial’s")
  expect text_of(tab, "h1") == expected and building_side(tab, "pinned") == "right"
  expect tab.texts(css("#pinned .totals dd")) == ["32 sec", "206"]
  expect text_of(tab, "#pinned .walk-note")
    == "Riskiest walk Lane 3’s collector crosses 6 live lanes each way on 5 trips: 60 crossings a shift."
}

test "on either side, the building fits in the drawing, and each path runs from it to a booth" {
  set_time_limit(120s)
  tab = open_tab("/")
  side = each("left", "right")
  tab.press_in("Building on the {side}", "enter")
  for count in ["10", "4"] {
    enter_in(tab, "Lanes", count)
    drawing = tab.bounding_box(css("#trial .drawing"))
    for part in tab.bounding_boxes(css("#trial :is(.building, .row-title, .pavement)")) {
      expect drawing.x - 2.0 < part.x and part.x + part.width < drawing.x + drawing.width + 2.0
    }

    building = tab.bounding_box(css("#trial .building"))
    door_x = if side == "left" { building.x + building.width } else { building.x }
    for booth in [1, 2, 3] { expect_path(tab, door_x, booth) }
  }
}

fn expect_path(tab: BrowserTab, from_x: F64, booth: Int) {
  booth_x = tab.bounding_boxes(css("#trial .lane"))[booth - 1].x
  path = tab.bounding_box(css("#trial [data-booth='{booth}'] path"))
  expect (path.x - min(from_x, booth_x)).abs() < 3.0
  expect (path.x + path.width - max(from_x, booth_x)).abs() < 3.0
}
