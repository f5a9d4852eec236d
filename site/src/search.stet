// Looks for good markers for the lanes that aren't held. Ten lanes have a million layouts, so it
// starts from each mix of markers with the booths nearest the building or the stairs, and then
// tries small changes to the best that it has found. Those can miss the layout with the fewest
// crossings, so at the end it asks `safest` for that, and goes on from there if it's new.
import ./distances
import ./figures { Score }
import ./frontier { Candidate, Frontier }
import ./plan { Access, Layout, Marker, Plan, collectors_needed, fits }
import ./queues
import ./safest
import ./traffic { Vehicle, ms_per_hour }
import ./visits
import ./walks

// With up to this many lanes unheld, it's as quick to try every layout.
const few_lanes = 5

// A marker for each of a search's `free_lanes`, in their order.
type Choice = List<Marker>

pub type Search {
  pub readonly best: Frontier,
  plan: Plan,
  vehicles: List<Vehicle>,
  // The lanes that aren't held, from the nearest to the building or stairs to the farthest.
  free_lanes: List<Int>,
  untried: List<Choice>,
  tried: Set<Layout> = Set(),
  varied: Set<Layout> = Set(),
}
  claim @vehicles == @plan.traffic.arrivals()
  claim every lane in @free_lanes { not @plan.holds.has(lane) }
  claim every method { @plan == old @plan }
  // A suggestion keeps the holds, and fits the crew.
  claim every one in @best.kept { fits(one.layout, @plan) }
  // It has the figures that trying it will give, and a lane for every driver.
  claim every one in @best.kept { one.score.is_right_for(Plan { ..@plan, layout: one.layout }) }
  claim every one in @best.kept { @vehicles.all(it => visits.has_a_lane(one.layout, it)) }

// Of the plan's markers, only those that are held matter.
pub fn Search.new(plan: Plan) -> Search {
  claim result.plan == plan

  free_lanes = nearest_first(plan.layout, plan.access).filter(it => not plan.holds.has(it))
  Search {
    best: Frontier(),
    plan,
    vehicles: plan.traffic.arrivals(),
    free_lanes,
    untried: if free_lanes.size <= few_lanes {
      all_choices(free_lanes.size)
    } else {
      grouped_choices(free_lanes.size)
    },
  }
}

// All the lanes, in order of how far their islands are from the building or any stairs.
fn nearest_first(layout: [Marker], access: Access) -> List<Int> {
  edges = access.stairs + [walks.building_start(layout, access).edge]
  lanes: List<Int> = List.filled_by(layout.size, lane => lane)
  lanes.sorted_by(
    lane => edges.map(it => (it - lane).abs()).min() else panic("the building is missing")
  )
}

pub fn Search.tried_count(self) -> Int { @tried.size }

// Does a little of the work, so that the page can go on responding. Returns false when it's over.
pub fn Search.advance(edit self, steps: Int) -> Bool {
  // By then, no layout that fits and strands nobody has fewer crossings than the safest that's
  // kept.
  claim result or every layout: Layout {
    if fits(layout, @plan) and @vehicles.all(it => visits.has_a_lane(layout, it)) {
      @best.kept.any(
        it => it.score.crossings <= distances.total_crossings(layout, @plan.shift, @plan.access)
      )
    }
  }

  for _ in 0..steps {
    if @untried.pop() is some(choice) {
      @consider(choice)
    } else if @next_to_vary() is some(layout) {
      @vary(layout)
    } else if @missed_safest() is some(layout) {
      @consider(@choice_in(layout))
    } else {
      return false
    }
  }

  true
}

fn Search.next_to_vary(self) -> Layout? {
  @best.kept.first_where(it => not @varied.has(it.layout))?.layout
}

fn Search.vary(edit self, layout: Layout) {
  @untried = variations(@choice_in(layout))
  @varied.add(layout)
}

// A layout with the fewest crossings there can be, unless one that's kept is already as safe.
fn Search.missed_safest(self) -> Layout? {
  fewest = try safest.find(@plan)
  if @best.kept.any(it => it.score.crossings <= fewest.crossings) { none } else { fewest.layout }
}

fn Search.consider(edit self, choice: Choice) {
  layout = @layout_with(choice)
  if collectors_needed(layout) > @plan.collectors or @tried.has(layout) { return }
  @tried.add(layout)
  flow = queues.run(layout, @vehicles, ms_per_hour)
  score = Score(flow, walks.to_booths(layout, @plan.shift, @plan.access))
  prove score.is_right_for(Plan { ..@plan, layout })
  @best.offer(Candidate { layout, score })
}

fn Search.choice_in(self, layout: Layout) -> Choice { @free_lanes.map(it => layout[it]) }

fn Search.layout_with(self, choice: Choice) -> Layout {
  claim result.size == @plan.layout.size
  claim every lane in @plan.holds { result[lane] == @plan.layout[lane] }

  var layout = @plan.layout
  for i, lane in @free_lanes { layout[lane] = choice[i] }

  layout
}

// A choice's markers are the digits of its number, in base four.
fn all_choices(lane_count: Size) -> List<Choice> {
  base: Int = Marker.all.size
  var choices = List<Choice>()
  for number in 0..base.pow(lane_count) {
    choices.push(List.filled_by(lane_count, lane => Marker.all[number / base.pow(lane) % base]))
  }

  choices
}

// Every mix of markers is here. It's the mix alone that decides who can pay and how many collectors
// that takes, so if any layout will do, one of these will.
fn grouped_choices(lane_count: Size) -> List<Choice> {
  var choices = List<Choice>()
  for cash_end in 0..=lane_count {
    for card_end in cash_end..=lane_count {
      for tag_end in card_end..=lane_count {
        ends = [cash_end, card_end, tag_end]
        choices.push(List.filled_by(lane_count, lane => Marker.all[ends.count(end => end <= lane)]))
      }
    }
  }

  choices
}

// Every choice that's one new marker or one swap away, or has all its markers moved out by a lane.
fn variations(choice: Choice) -> List<Choice> {
  var shifted: Choice = [:closed]
  shifted.extend(choice)
  shifted.truncate(choice.size)
  var choices: List<Choice> = [shifted]
  for lane in 0..choice.size {
    for marker in Marker.all {
      var changed = choice
      changed[lane] = marker
      choices.push(changed)
    }

    for other in 0..lane {
      var swapped = choice
      swapped.swap(lane, other)
      choices.push(swapped)
    }
  }

  choices
}
