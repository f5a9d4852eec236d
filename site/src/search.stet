// Looks for good layouts. Ten lanes have a million, so it starts from each mix of markers with the
// booths nearest the building, and then tries small changes to the best that it has found.
import ./figures { Score }
import ./frontier { Candidate, Frontier }
import ./plan { Access, LaneCount, Layout, Marker, Plan, Shift }
import ./queues
import ./traffic { Traffic, Vehicle, ms_per_hour }
import ./visits
import ./walks

// Up to this many lanes, it's as quick to try every layout.
const small_plaza = 5

pub type Search {
  pub readonly best: Frontier,
  traffic: Traffic,
  vehicles: List<Vehicle>,
  shift: Shift,
  access: Access,
  untried: List<Layout>,
  tried: Set<Layout> = Set(),
  varied: Set<Layout> = Set(),
}
  claim @vehicles == @traffic.arrivals()
  claim every method {
    @traffic == old @traffic and @shift == old @shift and @access == old @access
  }
  // A suggestion has the figures that trying it will give, and a lane for every driver.
  claim every one in @best.kept {
    one.score.is_right_for(Plan {
      layout: one.layout,
      traffic: @traffic,
      shift: @shift,
      access: @access,
    })
  }
  claim every one in @best.kept { @vehicles.all(it => visits.has_a_lane(one.layout, it)) }

pub fn Search.new(lane_count: LaneCount, traffic: Traffic, shift: Shift, access: Access) -> Search {
  claim result.traffic == traffic and result.shift == shift and result.access == access

  Search {
    best: Frontier(),
    traffic,
    vehicles: traffic.arrivals(),
    shift,
    access,
    untried: if lane_count <= small_plaza {
      all_layouts(lane_count)
    } else {
      grouped_layouts(lane_count)
    },
  }
}

pub fn Search.tried_count(self) -> Int { @tried.size }

// Does a little of the work, so that the page can go on responding. Returns false when it's over.
pub fn Search.advance(edit self, steps: Int) -> Bool {
  for _ in 0..steps {
    if @untried.pop() is some(layout) {
      @consider(layout)
    } else {
      next = @best.kept.first_where(it => not @varied.has(it.layout)) else return false
      @untried = variations(next.layout)
      @varied.add(next.layout)
    }
  }

  true
}

fn Search.consider(edit self, layout: Layout) {
  if @tried.has(layout) { return }
  @tried.add(layout)
  score =
    Score(queues.run(layout, @vehicles, ms_per_hour), walks.to_booths(layout, @shift, @access))
  prove score.is_right_for(Plan { layout, traffic: @traffic, shift: @shift, access: @access })
  @best.offer(Candidate { layout, score })
}

// A layout's markers are the digits of its number, in base four.
fn all_layouts(lane_count: LaneCount) -> List<Layout> {
  base: Int = Marker.all.size
  var layouts = List<Layout>()
  for number in 0..base.pow(lane_count) {
    layouts.push(List.filled_by(lane_count, lane => Marker.all[number / base.pow(lane) % base]))
  }

  layouts
}

fn grouped_layouts(lane_count: LaneCount) -> List<Layout> {
  var layouts = List<Layout>()
  for cash_end in 0..=lane_count {
    for card_end in cash_end..=lane_count {
      for tag_end in card_end..=lane_count {
        ends = [cash_end, card_end, tag_end]
        layouts.push(List.filled_by(lane_count, lane => Marker.all[ends.count(end => end <= lane)]))
      }
    }
  }

  layouts
}

// Every layout that's one new marker or one swap away, or has all its markers moved out by a lane.
fn variations(layout: Layout) -> List<Layout> {
  var shifted: List<Marker> = [:closed]
  shifted.extend(layout[..layout.size - 1])
  var layouts: List<Layout> = [shifted]
  for lane in 0..layout.size {
    for marker in Marker.all {
      var changed = layout
      changed[lane] = marker
      layouts.push(changed)
    }

    for other in 0..lane {
      var swapped = layout
      swapped.swap(lane, other)
      layouts.push(swapped)
    }
  }

  layouts
}
