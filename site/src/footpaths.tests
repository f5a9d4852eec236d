import test_tabs { BrowserTab, css, open_tab }
import ./helpers {
  both_totals, crossings_in, enter_in, marks, middle, set_lanes, text_of, toggle_stairs, totals_in,
}

with test_tabs

fn building_side(tab: BrowserTab, panel: Str) -> Str {
  building = tab.bounding_box(css("#{panel} .building"))
  lanes = tab.bounding_box(css("#{panel} .marker-row"))
  if building.x + building.width < lanes.x { return "left" }
  if building.x > lanes.x + lanes.width { "right" } else { "on the road" }
}

fn expect_span(tab: BrowserTab, selector: Str, from_x: F64, to_x: F64) {
  box = tab.bounding_box(css(selector))
  expect (box.x - min(from_x, to_x)).abs() < 3.0
  expect (box.x + box.width - max(from_x, to_x)).abs() < 3.0
}

fn expect_path(tab: BrowserTab, from_x: F64, booth: Int) {
  booth_x = tab.bounding_boxes(css("#trial .lane"))[booth - 1].x
  expect_span(tab, "#trial [data-booth='{booth}'] path", from_x, booth_x)
}

test "each staffed booth has a footpath, which is marked on every lane but the closed one" {
  tab = open_tab("/")
  expect tab.count(css("#trial .walk")) == 5
  expect marks(tab) == [0, 1, 2, 3, 4]
}

test "the riskiest walk is a cash booth's, though a card booth is farther out" {
  tab = open_tab("/")
  expect tab.attribute(css("#trial .riskiest"), "data-booth") == "5"
  expect tab.texts(css("#trial .walk-note")) == [
    "Riskiest walk Lane 5’s collector crosses 3 live lanes each way on 5 trips: 30 crossings a shift.",
  ]
}

test "with the building on the right, every walk starts from there" {
  tab = open_tab("/")
  tab.click("Building on the right")
  expect marks(tab) == [7, 6, 5, 4, 3]
  expect both_totals(tab) == ["32 sec", "178", "56 sec", "218"]
  expect text_of(tab, "#trial .walk-note")
    == "Riskiest walk Lane 1’s collector crosses 7 live lanes each way on 5 trips: 70 crossings a shift."
  expect building_side(tab, "pinned") == "left" and building_side(tab, "trial") == "right"

  tab.click("Give it the trial’s")
  expect building_side(tab, "pinned") == "right"
  expect totals_in(tab, "pinned") == ["32 sec", "206"]
  expect text_of(tab, "#pinned .walk-note")
    == "Riskiest walk Lane 3’s collector crosses 6 live lanes each way on 5 trips: 60 crossings a shift."
}

test "on either side, the building fits in the drawing, and each path runs from it to a booth" {
  set_time_limit(120s)
  tab = open_tab("/")
  side = each("left", "right")
  tab.press_in("Building on the {side}", "enter")
  for count in ["10", "4"] {
    enter_in(tab, "Lanes", count)
    drawing = tab.bounding_box(css("#trial .drawing"))
    for part in tab.bounding_boxes(css("#trial :is(.building, .row-title, .pavement)")) {
      expect drawing.x - 2.0 < part.x and part.x + part.width < drawing.x + drawing.width + 2.0
    }

    building = tab.bounding_box(css("#trial .building"))
    door_x = if side == "left" { building.x + building.width } else { building.x }
    for booth in [1, 2, 3] { expect_path(tab, door_x, booth) }
  }
}

test "stairs at lane 6 serve the two farthest booths, before and after a reload" {
  tab = open_tab("/")
  toggle_stairs(tab, [6])
  if each(false, true) { tab.reload() }
  expect marks(tab) == [0, 1, 2, 1, 0]
  expect both_totals(tab) == ["32 sec", "178", "56 sec", "32"]
  expect text_of(tab, "#trial .walk-note")
    == "Riskiest walk Lane 3’s collector crosses 2 live lanes each way on 3 trips: 12 crossings a shift."
  expect tab.texts(css(".ways-in"))
    == ["Building on the left, with no stairs.", "Building on the left, with stairs at lane 6."]
  expect tab.count(css(".stairs, .tunnel")) == 2

  toggle_stairs(tab, [6])
  expect tab.count(css(".stairs, .tunnel")) == 0 and tab.is_disabled("Reset to sample")
}

test "of equal crossings, the note picks the longer walk and then the higher lane, and names its stairs" {
  tab = open_tab("/")
  toggle_stairs(tab, [7, 3])
  expect text_of(tab, "#trial .ways-in") == "Building on the left, with stairs at lanes 3 and 7."
  expect totals_in(tab, "trial") == ["56 sec", "26"]
  expect text_of(tab, "#trial .walk-note")
    == "Riskiest walk Lane 5’s collector crosses 1 live lane each way "
      + "from the stairs at lane 3, on 5 trips: 10 crossings a shift."

  tab.click("Give it the trial’s")
  expect text_of(tab, "#pinned .walk-note")
    == "Riskiest walk Lane 6’s collector crosses 1 live lane each way "
      + "from the stairs at lane 7, on 5 trips: 10 crossings a shift."
}

test "each footpath starts where its walk does, and the tunnel reaches the farthest stairs" {
  tab = open_tab("/")
  toggle_stairs(tab, [3, 7])
  islands = tab.bounding_boxes(css("#trial .lane")).map(it => it.x)
  stairs = tab.bounding_boxes(css("#trial .stairs")).map(middle)
  expect stairs.size == 2
    and (stairs[0] - islands[2]).abs() < 1.0
    and (stairs[1] - islands[6]).abs() < 1.0

  building = tab.bounding_box(css("#trial .building"))
  door_x = building.x + building.width
  for (booth, from_x) in [
    (1, door_x),
    (2, door_x),
    (3, stairs[0]),
    (5, stairs[0]),
    (6, stairs[1]),
  ] {
    expect_path(tab, from_x, booth)
  }

  expect_span(tab, "#trial .tunnel rect", door_x, stairs[1])
  tab.click("Building on the right")
  third_x = tab.bounding_boxes(css("#trial .lane"))[2].x
  expect_span(tab, "#trial .tunnel rect", tab.bounding_box(css("#trial .building")).x, third_x)
}

test "a collector walks over closed lanes from the building, though stairs are nearer" {
  set_time_limit(120s)
  tab = open_tab("/")
  set_lanes(tab, "Closed Closed Closed Cash Tag Card Tag Tag")
  toggle_stairs(tab, [5, 7])
  expect crossings_in(tab, "trial") == "6"
  building = tab.bounding_box(css("#trial .building"))
  expect_path(tab, building.x + building.width, 4)
  expect_path(tab, tab.bounding_boxes(css("#trial .lane"))[4].x, 6)
}

test "the tunnel is only named where there's room" {
  tab = open_tab("/")
  toggle_stairs(tab, [1])
  expect tab.count(css("#trial .tunnel")) == 1 and tab.count(css(".tunnel text")) == 0

  toggle_stairs(tab, [1, 3, 5, 6])
  expect text_of(tab, "#trial .tunnel text") == "Tunnel"
  expect text_of(tab, "#trial .ways-in") == "Building on the left, with stairs at lanes 3, 5 and 6."
  expect totals_in(tab, "trial") == ["56 sec", "10"]
}
