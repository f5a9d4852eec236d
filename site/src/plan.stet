// A plan is everything that the figures and the suggestions depend on.
import json { Json }
import ./lane_sets { LaneSet }
import ./traffic { Mix, Payment, Percent, Traffic, VehicleCount }

pub const min_lanes = 4
pub const max_lanes = 10
pub const max_trips = 12
pub const max_collectors = 10

pub table Marker | label: Str | meaning: Str            | is_staffed: Bool {
  cash           | "Cash"     | "Staffed, cash or card" | true
  card           | "Card"     | "Staffed, cards only"   | true
  tag            | "Tag"      | "No staff, tags only"   | false
  closed         | "Closed"   | "Carries no traffic"    | false
}

pub Marker is Json

pub table takes(marker: Marker, payment: Payment) -> Bool {
  :cash | :cash or :card => true
  :card | :card          => true
  :tag  | :tag           => true
  _     | _              => false
}

// The payments that someone brings in the hour, and no lane takes.
pub fn refused_payments(layout: [Marker], hour: Traffic) -> List<Payment> {
  Payment.all.filter(
    payment => hour.paying(payment) > 0 and not layout.any(it => takes(it, payment))
  )
}

// The lanes are in order from left to right.
pub type Layout = List<Marker> where min_lanes <= it.size <= max_lanes

pub type TripCount = Int where 0 <= it <= max_trips

// The round trips to the building that one collector makes in a shift.
pub data Shift { breaks: TripCount, cash_drops: TripCount }
pub Shift is Json

pub table Side | label: Str {
  left         | "Left"
  right        | "Right"
}

pub Side is Json

// How collectors get onto the plaza. `stairs` has the lanes whose islands have stairs to the
// tunnel.
pub data Access { building: Side = :left, stairs: LaneSet = [] }
pub Access is Json

// Leaves out the stairs that a plaza of this size has no island for.
pub fn Access.within(self, lane_count: Int) -> Access {
  claim never panics

  Access { ..self, stairs: lane_sets.below(@stairs, lane_count) }
}

pub type CollectorCount = Int where 0 <= it <= max_collectors

pub fn collectors_needed(layout: [Marker]) -> Int {
  claim result == layout.count(it => it is :cash | :card)

  layout.count(it => it.is_staffed)
}

// The defaults are for plans that were saved before those fields were added.
pub data Plan {
  layout: Layout,
  traffic: Traffic,
  shift: Shift,
  access: Access = Access {},
  // These lanes keep their markers until they're released.
  holds: LaneSet = [],
  // How many are on duty, which may be too few for the lanes.
  collectors: CollectorCount = 10,
} where access.stairs.all(it => 0 <= it < layout.size) and holds.all(it => 0 <= it < layout.size)

pub Plan is Json

// Whether a layout keeps the plan's held markers, and needs no more than its crew.
pub spec fn fits(layout: [Marker], plan: Plan) -> Bool {
  layout.size == plan.layout.size
    and layout.count(it => it is :cash | :card) <= plan.collectors
    and every lane in plan.holds { layout[lane] == plan.layout[lane] }
}

// The plan with every lane closed but those that are held.
pub fn Plan.cleared(self) -> Plan {
  claim result.layout.size == @layout.size and Plan { ..result, layout: @layout } == self
  claim every lane in @holds { result.layout[lane] == @layout[lane] }

  Plan {
    ..self,
    layout: List.filled_by(@layout.size, lane => if @holds.has(lane) {
      @layout[lane]
    } else {
      :closed
    }),
  }
}

pub const sample = Plan {
  layout: [:card, :tag, :cash, :cash, :tag, :cash, :card, :card],
  traffic: Traffic { vehicles: 3000, mix: Mix { cash: 23, card: 26, tag: 51 } },
  shift: Shift { breaks: 3, cash_drops: 2 },
}

pub type LaneCount = Int where min_lanes <= it <= max_lanes

// One thing that the supervisor does to a plan.
pub type Edit =
  | place(marker: Marker, lane: Int)
  | swap(from: Int, to: Int)
  | arrange(Layout)
  | lane_count(LaneCount)
  | vehicles(VehicleCount)
  | share(payment: Payment, percent: Percent)
  | breaks(TripCount)
  | cash_drops(TripCount)
  | building(Side)
  | stairs(lane: Int, are_there: Bool)
  | hold(lane: Int, is_held: Bool)
  | collectors(CollectorCount)

spec fn Edit.touches(self, lane: Int) -> Bool {
  match self {
    :place(_, target) => lane == target
    :swap(from, to) => lane == from or lane == to
    :arrange(_) => true
    else => false
  }
}

// The held lane that stands in the way of an edit.
pub fn Plan.hold_against(self, change: Edit) -> Int? {
  @holds.first_where(lane => match change {
    :place(marker, target) => lane == target and marker != @layout[lane]
    :swap(from, to) => from != to and (lane == from or lane == to)
    :arrange(layout) => layout.get(lane) != @layout[lane]
    else => false
  })
}

// An edit to a lane that's gone does nothing, since a lane can be removed in the middle of a drag.
pub fn Plan.edited(take self, change: Edit) -> Plan {
  spec earlier = old @layout
  spec held = old @holds

  // A marker goes where it's put, unless a hold is in the way.
  claim if change is :place(marker, lane) and 0 <= lane < earlier.size and not held.has(lane) {
    result.layout[lane] == marker
  }

  claim if change is :swap(from, to) and 0 <= from < earlier.size and 0 <= to < earlier.size {
    if held.has(from) or held.has(to) {
      result == old self
    } else {
      result.layout[to] == earlier[from] and result.layout[from] == earlier[to]
    }
  }

  claim if change is :arrange(layout) {
    if held.all(it => layout.get(it) == earlier[it]) {
      result.layout == layout
    } else {
      result == old self
    }
  }

  // A held lane keeps its marker for as long as it's there.
  claim every lane in held {
    if lane < result.layout.size {
      result.layout[lane] == earlier[lane]
    } else {
      change is :lane_count(_)
    }
  }

  // No other lane's marker changes, and moving markers changes none of the numbers.
  claim every lane in 0..min(earlier.size, result.layout.size) {
    change.touches(lane) or result.layout[lane] == earlier[lane]
  }

  claim if change is :place(_, _) | :swap(_, _) { result.layout.size == earlier.size }
  claim if change is :place(_, _) | :swap(_, _) | :arrange(_) {
    result.traffic == old @traffic
      and result.shift == old @shift
      and result.collectors == old @collectors
  }

  // The building, stairs and holds change only when they're named, or their lane is removed.
  claim result.access.building
    == (if change is :building(side) { side } else { old @access.building })
  claim every lane in 0..result.layout.size {
    result.access.stairs.has(lane)
      == (if change is :stairs(at, are_there) and at == lane {
        are_there
      } else {
        (old @access.stairs).has(lane)
      })
  }

  claim every lane in 0..result.layout.size {
    result.holds.has(lane)
      == (if change is :hold(at, is_held) and at == lane { is_held } else { held.has(lane) })
  }

  // Describing the plaza and the crew leaves alone all that the queues depend on.
  claim if change is :building(_) | :stairs(_, _) | :hold(_, _) | :collectors(_) {
    result.layout == earlier and result.traffic == old @traffic and result.shift == old @shift
  }

  if @hold_against(change) is not none { return self }
  match change {
    :place(marker, lane) => if @has_lane(lane) { @layout[lane] = marker }
    :swap(from, to) => if @has_lane(from) and @has_lane(to) { @layout.swap(from, to) }
    :arrange(layout) => return @with_layout(layout)
    :lane_count(count) => return @with_layout(resized(@layout, count))
    :vehicles(count) => @traffic.vehicles = count
    :share(payment, percent) => @traffic.mix = @traffic.mix.with_share(payment, percent)
    :breaks(count) => @shift.breaks = count
    :cash_drops(count) => @shift.cash_drops = count
    :collectors(count) => @collectors = count
    :building(side) => @access.building = side
    :stairs(lane, are_there) => if @has_lane(lane) {
      @access.stairs = lane_sets.setting(@access.stairs, lane, are_there)
    }
    :hold(lane, is_held) => if @has_lane(lane) { @holds = lane_sets.setting(@holds, lane, is_held) }
  }

  self
}

fn resized(layout: [Marker], count: LaneCount) -> Layout {
  claim result.size == count
  claim never panics

  List.filled_by(count, i => layout.get(i) else Marker.closed)
}

// A lane that's removed loses its stairs and its hold.
fn Plan.with_layout(self, layout: Layout) -> Plan {
  claim never panics

  Plan {
    ..self,
    layout,
    access: @access.within(layout.size),
    holds: lane_sets.below(@holds, layout.size),
  }
}

fn Plan.has_lane(self, lane: Int) -> Bool { 0 <= lane < @layout.size }
