import random
import ./figures { Figures }
import ./helpers { cash_drivers }
import ./plan { CollectorCount, LaneCount, Shift, Side, sample, takes }
import ./traffic { Traffic }

fn finished(plan: Plan) -> Search {
  var search = Search(plan.cleared())
  while search.advance(100) {}
  search
}

fn best_for(lane_count: LaneCount, traffic: Traffic) -> List<Candidate> {
  search = finished(Plan { ..sample, traffic }.edited(:lane_count(lane_count)))
  search.best.kept.sorted_by(it => it.score.crossings)
}

test "with only cash to take, each booth that's added costs crossings and saves waiting" {
  best = best_for(4, cash_drivers)
  expect best.map(it => (it.score.crossings, it.score.wait)) == [(0, 598), (10, 1), (30, 0)]
}

test "on a small plaza, none of the 256 layouts beats what the search finds" {
  traffic = Traffic { ..sample.traffic, vehicles: 900 }
  best = best_for(4, traffic)
  for number in 0..256 {
    layout = List.filled_by(4, lane => Marker.all[(number >> (2 * lane)) % 4])
    score = Figures(Plan { ..sample, traffic, layout }).score()
    expect score.stranded > 0
      or best.any(it => it.score.wait <= score.wait and it.score.crossings <= score.crossings)
  }
}

test "on a wider plaza, each suggestion has that many lanes, and the figures that trying it gives" {
  traffic = Traffic { ..sample.traffic, vehicles: 1500 }
  best = best_for(6, traffic)
  expect best.size > 1
  for one in best {
    expect one.layout.size == 6
    expect one.score == Figures(Plan { ..sample, traffic, layout: one.layout }).score()
  }
}

data Lane { marker: Marker, is_held: Bool, has_stairs: Bool }
type Lanes = List<Lane> where 4 <= it.size <= 10

fn plan_of(lanes: Lanes, building: Side, collectors: CollectorCount, traffic: Traffic) -> Plan {
  var plan = Plan { ..sample, layout: lanes.map(it => it.marker), traffic, collectors }
  for i, lane in lanes {
    plan = plan.edited(:hold(i, lane.is_held)).edited(:stairs(i, lane.has_stairs))
  }

  plan.edited(:building(building))
}

fn layouts_that_fit(plan: Plan) -> List<List<Marker>> {
  var layouts: List<List<Marker>> = [[]]
  for lane, kept in plan.layout {
    markers = Marker.all.filter(it => it == kept or not plan.holds.has(lane))
    layouts = layouts.flat_map(layout => markers.map(it => layout + [it]))
  }

  layouts.filter(layout => layout.count(it => it is :cash | :card) <= plan.collectors)
}

test "with five or fewer lanes unheld, every layout that fits is tried" (
  lanes: Lanes,
  building: Side,
  collectors: CollectorCount,
) {
  var plan = plan_of(lanes, building, collectors, Traffic { ..sample.traffic, vehicles: 10 })
  for lane in 0..lanes.size {
    if lanes.size - plan.holds.size > 5 { plan = plan.edited(:hold(lane, true)) }
  }

  search = finished(plan)
  layouts = layouts_that_fit(plan)
  expect search.tried_count() == layouts.size and layouts.all(it => search.tried.has(it))
}

type OneOfThree = Int where 0 <= it <= 2

test "at any size, something is suggested just when some layout fits and strands nobody" (
  lanes: Lanes,
  building: Side,
  crew: OneOfThree,
  cash: OneOfThree,
  card: OneOfThree,
) {
  held = lanes.filter(it => it.is_held).map(it => it.marker)
  held_booths = held.count(it => it is :cash | :card)
  collectors = (held_booths + [-1, 0, 1][crew]).clamp(0, 10)
  mix = sample.traffic.mix
    .with_share(:cash, [0, 50, 100][cash])
    .with_share(:card, [0, 30, 100][card])

  // The least that will do is a booth for those who need one, and a tag lane for those with tags.
  lacks_booth = (mix.cash > 0 and not held.has(:cash)) or (mix.card > 0 and held_booths == 0)
  lacks_tag = mix.tag > 0 and not held.has(:tag)
  is_possible = [lacks_booth, lacks_tag].count(it => it) <= lanes.size - held.size
    and held_booths + (if lacks_booth { 1 } else { 0 }) <= collectors

  search = finished(plan_of(lanes, building, collectors, Traffic { vehicles: 10, mix }))
  expect search.best.shortlist().is_empty() == not is_possible
}

test "with every lane held, the only layout to suggest is the one that's there" {
  search = finished(Plan { ..sample, holds: [0, 1, 2, 3, 4, 5, 6, 7] })
  expect search.best.shortlist().map(it => it.layout) == [sample.layout]
}

// Six or seven of its lanes are unheld, which is too many for the search to try every layout.
fn drawn_plan(seed: Size) -> Plan {
  var generator = random.new(seed)
  unheld = 6 + generator.below(2)
  var lanes = List<Lane>()
  for i in 0..unheld + generator.below(4) {
    marker = Marker.all[generator.below(4)]
    lanes.push(Lane { marker, is_held: i >= unheld, has_stairs: generator.below(5) == 0 })
  }

  generator.shuffle(edit lanes)
  mix = sample.traffic.mix
    .with_share(:cash, [0, 23, 23, 100][generator.below(4)])
    .with_share(:card, [0, 26, 26, 100][generator.below(4)])
  traffic = Traffic { vehicles: [0, 1, 800, 3000][generator.below(4)], mix }
  plan = plan_of(lanes, Side.all[generator.below(2)], generator.below(11), traffic)
  Plan { ..plan, shift: Shift { breaks: generator.below(4), cash_drops: generator.below(4) } }
}

test "with more lanes unheld, the first suggestion still has the fewest crossings of any layout" {
  set_time_limit(120s)
  plan = drawn_plan(each(0..1000))
  brought = Set.of(plan.traffic.arrivals().map(it => it.payment))
  fewest = layouts_that_fit(plan)
    .filter(layout => brought.all(payment => layout.any(it => takes(it, payment))))
    .map(layout => walks.to_booths(layout, plan.shift, plan.access).sum(it => it.crossings()))
    .min()
  expect finished(plan).best.shortlist().first()?.score.crossings == fewest
}
