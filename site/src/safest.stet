// Finds a layout with the fewest crossings there can be. Closing a lane never adds any, so one such
// layout opens no more than a booth and a tag lane, apart from the lanes that are held.
import ./distances
import ./plan { LaneCount, Layout, Marker, Plan, collectors_needed, fits, takes }
import ./traffic { Payment }
import ./walks

pub data Safest { layout: Layout, crossings: Int }

// `payments` are those that someone brings. It's none if no layout that fits takes them all.
pub fn find(plaza: Plan, payments: [Payment]) -> Safest? {
  claim if result is some(found) {
    will_do(found.layout, plaza, payments)
      and found.crossings == distances.total_crossings(found.layout, plaza.shift, plaza.access)
  }

  claim every layout: Layout { is_as_safe(result, layout, plaza, payments) }

  choices = all_openings(plaza.layout.size)
  var best: Safest? = none
  for i, openings in choices {
    invariant every tried in choices[..i] { is_as_safe(best, tried.layout(plaza), plaza, payments) }

    layout = openings.layout(plaza)
    if collectors_needed(layout) > plaza.collectors or not takes_all(layout, payments) { continue }
    crossings = walks.to_booths(layout, plaza.shift, plaza.access).sum(it => it.crossings())
    if best is some(found) and found.crossings <= crossings { continue }
    best = Safest { layout, crossings }
  }

  prove every layout: Layout { is_as_safe(best, layout, plaza, payments) } by {
    prove choices.has(needed_of(layout))
    the_rest_can_close(layout, plaza, payments)
  }

  best
}

fn takes_all(layout: [Marker], payments: [Payment]) -> Bool {
  payments.all(payment => layout.any(it => takes(it, payment)))
}

spec fn will_do(layout: [Marker], plaza: Plan, payments: [Payment]) -> Bool {
  fits(layout, plaza) and takes_all(layout, payments)
}

// Whether `best` has no more crossings than this layout, if that will do.
spec fn is_as_safe(best: Safest?, layout: [Marker], plaza: Plan, payments: [Payment]) -> Bool {
  if will_do(layout, plaza, payments) {
    best is some(found)
      and found.crossings <= distances.total_crossings(layout, plaza.shift, plaza.access)
  }
}

// The lanes to open. A lane of -1 stands for none.
data Openings { booth: Int, takes_cash: Bool, tag: Int }

fn all_openings(lane_count: LaneCount) -> List<Openings> {
  claim every one: Openings {
    if -1 <= one.booth < lane_count and -1 <= one.tag < lane_count { result.has(one) }
  }

  var all = List<Openings>()
  for booth in -1..lane_count {
    invariant every one: Openings {
      if -1 <= one.booth < booth and -1 <= one.tag < lane_count { all.has(one) }
    }

    for tag in -1..lane_count {
      all.push(Openings { booth, takes_cash: true, tag })
      all.push(Openings { booth, takes_cash: false, tag })
    }
  }

  all
}

fn Openings.layout(self, plaza: Plan) -> Layout {
  claim never panics

  List.filled_by(plaza.layout.size, lane => @marker_on(lane, plaza))
}

fn Openings.marker_on(self, lane: Int, plaza: Plan) -> Marker {
  if plaza.holds.has(lane) { return plaza.layout[lane] }
  if lane == @booth {
    return if @takes_cash { :cash } else { :card }
  }

  if lane == @tag { :tag } else { :closed }
}

// A layout's first cash booth, or else its first card booth, and its first tag lane.
spec fn needed_of(layout: Layout) -> Openings {
  Openings {
    booth: layout.find(:cash) else layout.find(:card) else -1,
    takes_cash: layout.has(:cash),
    tag: layout.find(:tag) else -1,
  }
}

// Any layout that will do still does, and is no riskier, with every other unheld lane closed.
proof fn the_rest_can_close(layout: Layout, plaza: Plan, payments: [Payment]) {
  spec sparse = needed_of(layout).layout(plaza)
  claim if will_do(layout, plaza, payments) {
    will_do(sparse, plaza, payments)
      and distances.total_crossings(sparse, plaza.shift, plaza.access)
        <= distances.total_crossings(layout, plaza.shift, plaza.access)
  }

  if will_do(layout, plaza, payments) {
    distances.closing_adds_no_crossings(layout, sparse, plaza.shift, plaza.access)
  }
}
