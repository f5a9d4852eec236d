// Works the page's controls in any order, and compares the headline and both panels with a plain
// model after each.
import random
import test_tabs { BrowserTab, css, open_tab }
import ./desk { Desk }
import ./figures { Figures }
import ./headline
import ./helpers {
  caution, crash_and_reopen, enter_in, no_wait, set_lane, text_of, toggle_holds, toggle_stairs,
  totals_in,
}
import ./plan {
  CollectorCount, LaneCount, Marker, Plan, Side, TripCount, max_collectors, max_lanes, max_trips,
  min_lanes,
}
import ./traffic { Mix, Payment, VehicleCount, max_vehicles }
import ./wording { counted, duration }

with test_tabs

type Step =
  | place(marker: Marker, lane: Int)
  | lanes(LaneCount)
  | vehicles(VehicleCount)
  | all_cards
  | breaks(TripCount)
  | cash_drops(TripCount)
  | building(Side)
  | stairs(lane: Int)
  | hold(lane: Int)
  | collectors(CollectorCount)
  | pin
  | copy_to_trial
  | pin_baseline
  | reset
  | undo
  | redo
  | reload
  | crash

data Pair { pinned: Plan, trial: Plan }
data Model { now: Pair, past: List<Pair> = [], future: List<Pair> = [] }

const samples = Pair { pinned: Desk().pinned, trial: Desk().trial }

fn toggled(lanes: List<Int>, lane: Int) -> List<Int> {
  if lanes.has(lane) { lanes.filter(it => it != lane) } else { (lanes + [lane]).sorted() }
}

// Of the pinned plan, the headline may use nothing but its lanes, and its stairs beyond the
// trial's.
fn baseline_of(pinned: Plan, trial: Plan) -> Plan {
  var baseline = pinned
  baseline.traffic = trial.traffic
  baseline.shift = trial.shift
  baseline.access.building = trial.access.building
  baseline.access.stairs = trial.access.stairs.filter(it => it < pinned.layout.size)
    + pinned.access.stairs.filter(it => it >= trial.layout.size)
  baseline
}

fn Model.follow(edit self, step: Step) {
  before = copy @now
  size = before.trial.layout.size
  match step {
    :place(marker, lane) => if not before.trial.holds.has(lane % size) {
      @now.trial.layout[lane % size] = marker
    }
    :lanes(count) => {
      @now.trial.holds.retain(it => it < count)
      @now.trial.access.stairs.retain(it => it < count)
      @now.trial.layout = (before.trial.layout + List.filled(count, Marker.closed))[..count]
    }
    :vehicles(count) => @now.trial.traffic.vehicles = count
    :all_cards => @now.trial.traffic.mix = Mix { cash: 0, card: 100, tag: 0 }
    :breaks(count) => @now.trial.shift.breaks = count
    :cash_drops(count) => @now.trial.shift.cash_drops = count
    :building(side) => @now.trial.access.building = side
    :stairs(lane) => @now.trial.access.stairs = toggled(before.trial.access.stairs, lane % size)
    :hold(lane) => @now.trial.holds = toggled(before.trial.holds, lane % size)
    :collectors(count) => @now.trial.collectors = count
    :pin => @now.pinned = before.trial
    :copy_to_trial => @now.trial = before.pinned
    :pin_baseline => @now.pinned = baseline_of(before.pinned, before.trial)
    :reset => @now = samples
    :undo => if @past.pop() is some(earlier) {
      @now = earlier
      @future.push(before)
    }
    :redo => if @future.pop() is some(later) {
      @now = later
      @past.push(before)
    }
    :reload | :crash => self = Model { now: before }
  }

  if step != :undo and step != :redo and @now != before {
    @past.push(before)
    @future.clear()
  }
}

fn click_if_offered(tab: BrowserTab, button: Str) {
  if tab.is_visible(button) and tab.is_enabled(button) { tab.click(button) }
}

fn perform(tab: BrowserTab, step: Step) {
  size = tab.count(css("#trial .lane"))
  match step {
    :place(marker, lane) => set_lane(tab, lane % size + 1, marker.label)
    :lanes(count) => enter_in(tab, "Lanes", "{count}")
    :vehicles(count) => enter_in(tab, "Vehicles", "{count}")
    :all_cards => enter_in(tab, "Card %", "100")
    :breaks(count) => enter_in(tab, "Breaks", "{count}")
    :cash_drops(count) => enter_in(tab, "Cash drops", "{count}")
    :building(side) => tab.click("Building on the {side.name}")
    :stairs(lane) => toggle_stairs(tab, [lane % size + 1])
    :hold(lane) => toggle_holds(tab, [lane % size + 1])
    :collectors(count) => enter_in(tab, "Collectors", "{count}")
    :pin => click_if_offered(tab, "Pin this plan")
    :copy_to_trial => click_if_offered(tab, "Copy to the trial")
    :pin_baseline => click_if_offered(tab, "Give it the trial’s")
    :reset => click_if_offered(tab, "Reset to sample")
    :undo => click_if_offered(tab, "Undo")
    :redo => click_if_offered(tab, "Redo")
    :reload => tab.reload()
    :crash => crash_and_reopen(tab)
  }
}

// The figures here come from native code, so this also shows that the page's JavaScript agrees.
fn expect_panel(tab: BrowserTab, id: Str, expected: Plan) {
  figures = Figures(expected)
  (flow, score, mix) = (figures.flow, figures.score(), expected.traffic.mix)
  expect text_of(tab, "#{id} .token") == expected.layout.map(it => it.label).join(" ")
  average = if flow.stranded == 0 { duration(score.wait) } else { no_wait }
  expect totals_in(tab, id) == [average, score.crossings.with_commas()]
  waits = Payment.all.map(payment => {
    has_wait = flow.stranded == 0 and expected.traffic.paying(payment) > 0
    "{payment.label} {if has_wait { duration(flow.paying(payment).average_wait()) } else { "—" }}"
  })

  expect text_of(tab, "#{id} .payment-waits") == waits.join(" · ")
  expect text_of(tab, "#{id} .served, #{id} .queued")
    == flow.queues.map(it => "{it.served.with_commas()} {it.queued.with_commas()}").join(" ")
  tally: List<Int> = [expected.traffic.vehicles, flow.served(), flow.queued(), flow.stranded]
  expect tab.texts(css("#{id} .tally b")) == tally.map(it => it.with_commas())
  expect tab.count(css("#{id} .crossing")) == figures.walks.sum(it => it.crossed.size)
  expect text_of(tab, "#{id} .conditions")
    == "{mix.cash}% cash, {mix.card}% card, {mix.tag}% tag. "
      + "{counted(expected.shift.breaks, "break")} and "
      + "{counted(expected.shift.cash_drops, "cash drop")} a shift."
  expect_plaza_and_crew(tab, id, expected)
}

fn numbers_in(text: Str) -> List<Int> {
  text.replace(",", "").replace(".", "").words().list().filter_map(it => it.to_int())
}

fn expect_plaza_and_crew(tab: BrowserTab, id: Str, expected: Plan) {
  ways_in = text_of(tab, "#{id} .ways-in")
  expect ways_in.starts_with("Building on the {expected.access.building.name}")
  expect numbers_in(ways_in) == expected.access.stairs.map(it => it + 1)

  expect tab.count(css("#{id} .lock")) == expected.holds.size
  for lane in expected.holds {
    expect tab.count(css("#{id} .marker-row > :nth-child({lane + 1}) .lock")) == 1
  }

  needed: Int = expected.layout.count(it => it is :cash | :card)
  var crew: List<Int> = [needed, expected.collectors]
  if needed > expected.collectors { crew.push(needed - expected.collectors) }
  expect numbers_in(text_of(tab, "#{id} .crew")) == crew
}

fn expect_lead(tab: BrowserTab, pinned: Plan, trial: Plan) {
  baseline = Figures(baseline_of(pinned, trial))
  expect text_of(tab, "h1") == headline.write(baseline, Figures(trial))

  score = baseline.score()
  crossings = counted(score.crossings, "crossing")
  outcome = if score.stranded == 0 {
    "have an average wait of {duration(score.wait)}, with {crossings}"
  } else {
    "strand {counted(score.stranded, "driver")}, with {crossings}"
  }

  has_own_numbers = pinned.traffic != trial.traffic or pinned.shift != trial.shift
  expected = match (has_own_numbers, pinned.access != baseline.plan.access) {
    (false, false) => ""
    (true, false) => caution(outcome)
    (false, true) => caution(outcome).replace("traffic and trips", "building and stairs")
    (true, true) => caution(outcome)
      .replace("own traffic and trips", "own")
      .replace("traffic and trips", "traffic, trips, building and stairs")
  }

  expect text_of(tab, ".caution") == expected
}

fn check_session(steps: [Step]) {
  tab = open_tab("/")
  var model = Model { now: samples }
  for step in steps {
    perform(tab, step)
    model.follow(step)
    expect_panel(tab, "pinned", model.now.pinned)
    expect_panel(tab, "trial", model.now.trial)
    expect_lead(tab, model.now.pinned, model.now.trial)
  }
}

test "both panels follow the model through every kind of step" {
  set_time_limit(120s)
  check_session([
    :vehicles(700), :place(:closed, 0), :pin, :lanes(5), :breaks(1), :cash_drops(7), :all_cards,
    :pin_baseline, :undo, :undo, :redo, :place(:tag, 2), :redo, :reload, :undo, :copy_to_trial,
    :reset, :undo,
  ])
}

test "the plaza and the crew are pinned, copied, reset, undone and saved with their plan" {
  set_time_limit(120s)
  check_session([
    :stairs(7), :crash, :hold(1), :crash, :collectors(3), :crash, :place(:tag, 1), :pin, :lanes(6),
    :building(:right), :crash, :hold(2), :stairs(3), :collectors(7), :breaks(1), :pin_baseline,
    :undo, :copy_to_trial, :reset, :undo, :redo,
  ])
}

test "no kind of step is lost if the browser crashes straight after it" {
  set_time_limit(120s)
  check_session([
    :vehicles(700), :crash, :place(:closed, 0), :crash, :pin, :crash, :lanes(5), :crash,
    :breaks(1), :crash, :cash_drops(7), :crash, :all_cards, :crash, :pin_baseline, :crash,
    :copy_to_trial, :crash, :reset, :undo, :crash, :lanes(6), :undo, :redo, :crash, :reset, :crash,
  ])
}

// A few long sessions cost far less than a tab for each generated list, and undo more deeply.
test "both panels follow the model through long sessions of shuffled steps" {
  set_time_limit(300s)
  var generator = random.new(each(1, 2, 3))
  var steps: List<Step> = [:reload, :reset, :all_cards]
  for marker in Marker.all {
    steps.extend([:pin, :copy_to_trial, :pin_baseline, :undo, :undo, :redo, :redo])
    steps.push(:place(marker, generator.below(max_lanes)))
    steps.push(:lanes(min_lanes + generator.below(max_lanes - min_lanes + 1)))
    steps.push(:vehicles(generator.below(max_vehicles + 1)))
    steps.push(:breaks(generator.below(max_trips + 1)))
    steps.push(:cash_drops(generator.below(max_trips + 1)))
    steps.push(:building(Side.all[generator.below(2)]))
    steps.push(:stairs(generator.below(max_lanes)))
    steps.push(:hold(generator.below(max_lanes)))
    steps.push(:collectors(generator.below(max_collectors + 1)))
  }

  generator.shuffle(edit steps)
  check_session(steps)
}
