// Finds a layout with the fewest crossings there can be. Closing a lane never adds any, so one such
// layout opens no more than a booth and a tag lane, apart from the lanes that are held.
import ./distances
import ./plan { LaneCount, Layout, Marker, Plan, collectors_needed, fits, takes }
import ./traffic { Payment }
import ./walks

pub data Safest { layout: Layout, crossings: Int }

// `payments` are those that someone brings. It's none if no layout that fits takes them all.
pub fn find(plan: Plan, payments: [Payment]) -> Safest? {
  claim if result is some(found) {
    will_do(found.layout, plan, payments)
      and found.crossings == distances.total_crossings(found.layout, plan.shift, plan.access)
  }

  claim every layout: Layout { is_as_safe(result, layout, plan, payments) }

  choices = all_openings(plan.layout.size)
  var best: Safest? = none
  for i, openings in choices {
    invariant every tried in choices[..i] { is_as_safe(best, tried.layout(plan), plan, payments) }

    layout = openings.layout(plan)
    if collectors_needed(layout) > plan.collectors or not takes_all(layout, payments) { continue }
    crossings = walks.to_booths(layout, plan.shift, plan.access).sum(it => it.crossings())
    if best is some(found) and found.crossings <= crossings { continue }
    best = Safest { layout, crossings }
  }

  prove every layout: Layout { is_as_safe(best, layout, plan, payments) } by {
    prove choices.has(needed_of(layout))
    the_rest_can_close(layout, plan, payments)
  }

  best
}

fn takes_all(layout: [Marker], payments: [Payment]) -> Bool {
  payments.all(payment => layout.any(it => takes(it, payment)))
}

spec fn will_do(layout: [Marker], plan: Plan, payments: [Payment]) -> Bool {
  fits(layout, plan) and takes_all(layout, payments)
}

// Whether `best` has no more crossings than this layout, if that will do.
spec fn is_as_safe(best: Safest?, layout: [Marker], plan: Plan, payments: [Payment]) -> Bool {
  if will_do(layout, plan, payments) {
    best is some(found)
      and found.crossings <= distances.total_crossings(layout, plan.shift, plan.access)
  }
}

// The lanes to open. A lane of -1 stands for none.
data Openings { booth: Int, takes_cash: Bool, tag: Int }

fn all_openings(lane_count: LaneCount) -> List<Openings> {
  claim every one: Openings {
    if -1 <= one.booth < lane_count and -1 <= one.tag < lane_count { result.has(one) }
  }

  var all = List<Openings>()
  for booth in -1..lane_count {
    invariant every one: Openings {
      if -1 <= one.booth < booth and -1 <= one.tag < lane_count { all.has(one) }
    }

    for tag in -1..lane_count {
      all.push(Openings { booth, takes_cash: true, tag })
      all.push(Openings { booth, takes_cash: false, tag })
    }
  }

  all
}

fn Openings.layout(self, plan: Plan) -> Layout {
  claim never panics

  List.filled_by(plan.layout.size, lane => @marker_on(lane, plan))
}

fn Openings.marker_on(self, lane: Int, plan: Plan) -> Marker {
  if plan.holds.has(lane) { return plan.layout[lane] }
  if lane == @booth {
    return if @takes_cash { :cash } else { :card }
  }

  if lane == @tag { :tag } else { :closed }
}

// A layout's first cash booth, or else its first card booth, and its first tag lane.
spec fn needed_of(layout: Layout) -> Openings {
  Openings {
    booth: layout.find(:cash) else layout.find(:card) else -1,
    takes_cash: layout.has(:cash),
    tag: layout.find(:tag) else -1,
  }
}

// Any layout that will do still does, and is no riskier, with every other unheld lane closed.
proof fn the_rest_can_close(layout: Layout, plan: Plan, payments: [Payment]) {
  spec sparse = needed_of(layout).layout(plan)
  claim if will_do(layout, plan, payments) {
    will_do(sparse, plan, payments)
      and distances.total_crossings(sparse, plan.shift, plan.access)
        <= distances.total_crossings(layout, plan.shift, plan.access)
  }

  if will_do(layout, plan, payments) {
    distances.closing_adds_no_crossings(layout, sparse, plan.shift, plan.access)
  }
}
