// Finds a layout with the fewest crossings there can be. Closing a lane never adds any, so one such
// layout opens no more than a booth and a tag lane, apart from the lanes that are held.
import ./distances
import ./plan { LaneCount, Layout, Marker, Plan, collectors_needed, fits, refused_payments, takes }
import ./traffic { Payment }
import ./walks

pub data Safest { layout: Layout, crossings: Int }

// It's none if every layout that fits strands someone.
pub fn find(plan: Plan) -> Safest? {
  claim if result is some(found) {
    will_do(found.layout, plan)
      and found.crossings == distances.total_crossings(found.layout, plan.shift, plan.access)
  }

  claim every layout: Layout { is_as_safe(result, layout, plan) }

  choices = all_openings(plan.layout.size)
  var best: Safest? = none
  for i, openings in choices {
    invariant every tried in choices[..i] { is_as_safe(best, tried.layout(plan), plan) }

    layout = openings.layout(plan)
    if collectors_needed(layout) > plan.collectors { continue }
    if not refused_payments(layout, plan.traffic).is_empty() { continue }
    crossings = walks.to_booths(layout, plan.shift, plan.access).sum(it => it.crossings())
    if best is some(found) and found.crossings <= crossings { continue }
    best = Safest { layout, crossings }
  }

  prove every layout: Layout { is_as_safe(best, layout, plan) } by {
    prove choices.has(needed_of(layout))
    the_rest_can_close(layout, plan)
  }

  best
}

// Whether a layout fits, and has a lane for each payment that someone brings.
spec fn will_do(layout: [Marker], plan: Plan) -> Bool {
  fits(layout, plan) and every payment: Payment {
    if plan.traffic.paying(payment) > 0 { layout.any(it => takes(it, payment)) }
  }
}

// Whether `best` has no more crossings than this layout, if that will do.
spec fn is_as_safe(best: Safest?, layout: [Marker], plan: Plan) -> Bool {
  if will_do(layout, plan) {
    best is some(found)
      and found.crossings <= distances.total_crossings(layout, plan.shift, plan.access)
  }
}

// The lanes to open, if any, for a booth and for tags.
data Openings { booth: Int?, takes_cash: Bool, tag: Int? }

fn all_openings(lane_count: LaneCount) -> List<Openings> {
  claim every one: Openings {
    if is_within(one.booth, lane_count) and is_within(one.tag, lane_count) { result.has(one) }
  }

  lanes: List<Int?> = [none] + List.filled_by(lane_count, lane => some(lane))
  var all = List<Openings>()
  for i, booth in lanes {
    invariant every one: Openings {
      if lanes[..i].has(one.booth) and lanes.has(one.tag) { all.has(one) }
    }

    for tag in lanes {
      all.push(Openings { booth, takes_cash: true, tag })
      all.push(Openings { booth, takes_cash: false, tag })
    }
  }

  all
}

spec fn is_within(opened: Int?, lane_count: Int) -> Bool {
  if opened is some(lane) { 0 <= lane < lane_count }
}

fn Openings.layout(self, plan: Plan) -> Layout {
  claim never panics

  List.filled_by(plan.layout.size, lane => @marker_on(lane, plan))
}

fn Openings.marker_on(self, lane: Int, plan: Plan) -> Marker {
  if plan.holds.has(lane) { return plan.layout[lane] }
  if lane == @booth {
    return if @takes_cash { :cash } else { :card }
  }

  if lane == @tag { :tag } else { :closed }
}

// A layout's first cash booth, or else its first card booth, and its first tag lane.
spec fn needed_of(layout: Layout) -> Openings {
  Openings {
    booth: if layout.has(:cash) { layout.find(:cash) } else { layout.find(:card) },
    takes_cash: layout.has(:cash),
    tag: layout.find(:tag),
  }
}

// Any layout that will do still does, and is no riskier, with every other unheld lane closed.
proof fn the_rest_can_close(layout: Layout, plan: Plan) {
  spec sparse = needed_of(layout).layout(plan)
  claim if will_do(layout, plan) {
    will_do(sparse, plan)
      and distances.total_crossings(sparse, plan.shift, plan.access)
        <= distances.total_crossings(layout, plan.shift, plan.access)
  }

  if will_do(layout, plan) {
    distances.closing_adds_no_crossings(layout, sparse, plan.shift, plan.access)
  }
}
