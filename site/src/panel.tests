import test_tabs { BoundingBox, BrowserTab, css, open_tab }
import ./helpers {
  average_in, both_totals, cashless, enter_in, middle, no_wait, no_waits, overload_one_booth,
  pinned_waits, sample_pinned_waits, sample_trial_waits, set_lane, set_lanes, stranded_in, tally_in,
  text_of, toggle_stairs, totals_in, trial_waits,
}

with test_tabs

test "an overloaded booth's figures match those worked out by hand" {
  tab = open_tab("/")
  overload_one_booth(tab)

  // Each driver waits 4 seconds longer than the one before, so the 300th waits 1,196.
  expect totals_in(tab, "trial") == ["9 min 58 sec", "22"]
  expect text_of(tab, "#trial .queue-note")
    == "Worst queue Drivers in lane 3 wait up to 19 min 56 sec."
  expect tally_in(tab, "trial") == "300 arrived = 225 served + 75 queued + 0 with no lane"
  expect text_of(tab, "#trial .served") == "0 0 225 0"
  expect text_of(tab, "#trial .queued") == "0 0 75 0"
  expect text_of(tab, "#trial .overflow") == "+{75 - tab.count(css("#trial .worst .car"))}"

  tab.click("Pin this plan")
  expect text_of(tab, "h1")
    == "Drivers wait 9 min 58 sec on average, and collectors cross a live lane 22 times a shift"

  // A second cash booth clears the queue, though every third driver waits 4 seconds in lane 3
  // rather than cut across. The walks come to 10 + 20 + 18 crossings.
  set_lane(tab, 2, "Cash")
  expect text_of(tab, "h1")
    == "The trial plan cuts the average wait by 9 min 57 sec, "
      + "but adds 26 live-lane crossings a shift"
  expect text_of(tab, "#trial .queue-note") == "Worst queue Drivers in lane 3 wait up to 4 sec."
}

test "cars, crossings and leaders are drawn on the lanes that they're about" {
  tab = open_tab("/")
  overload_one_booth(tab)
  lanes = tab.bounding_boxes(css("#trial .lane"))
  cars = tab.bounding_boxes(css("#trial .car"))
  expect (middle(cars[0]) - middle(lanes[2])).abs() < 1.0

  circles = tab.bounding_boxes(css("#trial .riskiest .crossing"))
  expect circles.filter_map(mark => lanes.find_where(it => (middle(it) - middle(mark)).abs() < 1.0))
    == [0, 2]

  path = tab.bounding_box(css("#trial .riskiest path"))
  expect (path.x + path.width - lanes[3].x).abs() < 3.0
  expect (middle(tab.bounding_box(css("#trial .to-walk"))) - lanes[3].x).abs() < 1.0
  expect (tab.bounding_box(css("#trial .pavement.closed")).x - lanes[1].x).abs() < 3.0

  leader = tab.bounding_box(css("#trial .to-queue"))
  tip = BoundingBox {
    x: leader.x - 8.0,
    y: leader.y + leader.height - 1.0,
    width: 8.0,
    height: 2.0,
  }

  expect cars.any(it => it.overlaps(tip))
}

test "closing every lane strands everyone, and the headline says so" {
  tab = open_tab("/")
  enter_in(tab, "Lanes", "4")
  set_lanes(tab, "Closed Closed Closed Closed")
  expect tally_in(tab, "trial") == "3,000 arrived = 0 served + 0 queued + 3,000 with no lane"
  expect text_of(tab, "#trial .stranded-note")
    == "Nowhere to pay No cash, card or tag lane for 3,000 vehicles."
  expect text_of(tab, "#trial .walk-note") == "Nobody crosses a live lane."
  expect tab.count(css("#trial .queue .car, #trial .walk, #trial .queue-note")) == 0

  tab.click("Pin this plan")
  expect text_of(tab, "h1")
    == "The trial plan leaves 3,000 drivers with no lane that takes their payment"
}

test "a plan with no lane for cash has no average wait, in either panel" {
  tab = open_tab("/")
  set_lanes(tab, cashless)
  expect text_of(tab, "h1")
    == "The trial plan leaves 690 drivers with no lane that takes their payment"
  expect totals_in(tab, "trial") == [no_wait, "60"]
  expect trial_waits(tab) == no_waits and pinned_waits(tab) == sample_pinned_waits
  expect tally_in(tab, "trial") == "3,000 arrived = 2,304 served + 6 queued + 690 with no lane"

  tab.click("Pin this plan")
  enter_in(tab, "Cash %", "0")
  expect text_of(tab, "h1")
    == "Drivers wait 9 sec on average, and collectors cross a live lane 60 times a shift"
  expect both_totals(tab) == [no_wait, "60", "9 sec", "60"]
  expect pinned_waits(tab) == no_waits and trial_waits(tab) != no_waits
}

test "with every lane closed there's no average wait, even before anyone has come" {
  tab = open_tab("/")
  set_lanes(tab, "Closed ".repeat(8))
  expect totals_in(tab, "trial") == [no_wait, "0"]
  expect stranded_in(tab, "trial") == "3,000 with no lane"

  tab.type("Minute of the hour", "0")
  expect totals_in(tab, "trial") == [no_wait, "0"]
  expect stranded_in(tab, "trial") == "0 with no lane"
}

test "a wait is shown just when the hour's only driver can pay, wherever the replay is" {
  set_time_limit(120s)
  tab = open_tab("/")
  enter_in(tab, "Vehicles", "1")
  enter_in(tab, "Lanes", "4")
  marker = each("Cash", "Card", "Tag")
  set_lanes(tab, "{marker} Closed Closed")
  for payment in ["Cash", "Card", "Tag"] {
    enter_in(tab, "{payment} %", "100")
    tab.click("Pin this plan")
    can_pay = marker == payment or (marker == "Cash" and payment == "Card")
    expected = if can_pay { "0 sec" } else { no_wait }
    waits = no_waits.replace("{payment} —", if can_pay { "{payment} 0 sec" } else { "{payment} —" })
    for minute in ["0", "30", "60"] {
      tab.type("Minute of the hour", minute)
      expect average_in(tab, "pinned") == expected and average_in(tab, "trial") == expected
      expect pinned_waits(tab) == waits and trial_waits(tab) == waits
      expect tab.has_text(css(".lead"), " sec") == can_pay
    }
  }
}

test "with no traffic there are no queues, but open lanes are still live" {
  tab = open_tab("/")
  enter_in(tab, "Vehicles", "0")
  expect totals_in(tab, "trial") == ["0 sec", "76"]
  expect tally_in(tab, "trial") == "0 arrived = 0 served + 0 queued + 0 with no lane"
}

test "the heaviest traffic at a single booth is still counted exactly" {
  tab = open_tab("/")
  overload_one_booth(tab)
  enter_in(tab, "Vehicles", "6000")

  // One comes every 0.6 seconds, so each waits 15.4 longer than the last, up to 92,385.
  expect tally_in(tab, "trial") == "6,000 arrived = 225 served + 5,775 queued + 0 with no lane"
  expect totals_in(tab, "trial") == ["12 hr 50 min", "22"]
  expect text_of(tab, "#trial .queue-note")
    == "Worst queue Drivers in lane 3 wait up to 25 hr 40 min."
}

test "with no breaks, the note still tells of the booths that lie beyond a live lane" {
  tab = open_tab("/")
  enter_in(tab, "Breaks", "0")
  set_lane(tab, 2, "Card")
  set_lane(tab, 5, "Card")
  expect text_of(tab, "#trial .walk-note")
    == "No break or cash drop crosses a live lane, but 4 booths can only be reached over one."
}

test "the note says that nobody crosses just when no booth is beyond an open lane" {
  set_time_limit(120s)
  tab = open_tab("/")
  enter_in(tab, "Vehicles", "0")
  enter_in(tab, "Lanes", "4")
  enter_in(tab, "Breaks", each("0", "1"))
  enter_in(tab, "Cash drops", each("0", "1"))
  set_lane(tab, 3, "Closed")
  markers = ["Cash", "Card", "Tag", "Closed"]
  for near in markers {
    set_lane(tab, 1, near)
    for far in markers {
      set_lane(tab, 2, far)
      is_safe = near == "Closed" or far == "Tag" or far == "Closed"
      expect (text_of(tab, "#trial .walk-note") == "Nobody crosses a live lane.") == is_safe
      expect (tab.count(css("#trial .crossing")) == 0) == is_safe
    }
  }
}

fn expect_sample_waits(tab: BrowserTab) {
  expect pinned_waits(tab) == sample_pinned_waits and trial_waits(tab) == sample_trial_waits
  expect average_in(tab, "pinned") == "32 sec" and average_in(tab, "trial") == "56 sec"
}

test "each payment's wait is the same in the replay, with another way in, and in print" {
  tab = open_tab("/")
  expect_sample_waits(tab)
  tab.type("Minute of the hour", "20")
  expect_sample_waits(tab)
  tab.click("Building on the right")
  toggle_stairs(tab, [3])
  expect_sample_waits(tab)
  tab.set_printing(true)
  expect_sample_waits(tab)
  expect tab.is_visible("The waits.")
}

test "each panel's waits are for its own traffic" {
  tab = open_tab("/")
  enter_in(tab, "Vehicles", "2400")
  lighter = "Cash 33 sec · Card 7 sec · Tag 7 sec"
  expect pinned_waits(tab) == sample_pinned_waits and trial_waits(tab) == lighter

  tab.click("Give it the trial’s")
  if each(false, true) { tab.reload() }
  expect pinned_waits(tab) == "Cash 29 sec · Card 8 sec · Tag 1 sec" and trial_waits(tab) == lighter
}

test "cards at a cash booth count under Card" {
  tab = open_tab("/")
  enter_in(tab, "Vehicles", "400")
  enter_in(tab, "Card %", "100")
  enter_in(tab, "Lanes", "4")
  set_lanes(tab, "Tag Closed Cash Closed")
  expect trial_waits(tab) == "Cash — · Card 3 min 20 sec · Tag —"
}

test "a payment that nobody brings has a dash, whatever its share" {
  tab = open_tab("/")
  enter_in(tab, "Vehicles", "2")
  expect trial_waits(tab) == "Cash — · Card 0 sec · Tag 0 sec"
  enter_in(tab, "Vehicles", "0")
  expect trial_waits(tab) == no_waits and average_in(tab, "trial") == "0 sec"
}

test "closed lanes at the edge move the traffic, since the road meets the middle of the plaza" {
  tab = open_tab("/")
  tab.click("Copy to the trial")
  enter_in(tab, "Lanes", "10")
  expect both_totals(tab) == ["32 sec", "178", "25 sec", "178"]
}
