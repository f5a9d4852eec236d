// The numbers that the supervisor enters, and the edit that each one makes.
import ./plan {
  CollectorCount, Edit, LaneCount, Plan, TripCount, max_collectors, max_lanes, max_trips, min_lanes,
}
import ./traffic { Percent, VehicleCount, max_vehicles }

pub table Setting | label: Str   | least: Int | most: Int {
  vehicles        | "Vehicles"   | 0          | max_vehicles
  cash            | "Cash %"     | 0          | 100
  card            | "Card %"     | 0          | 100
  tag             | "Tag %"      | 0          | 100
  breaks          | "Breaks"     | 0          | max_trips
  cash_drops      | "Cash drops" | 0          | max_trips
  lanes           | "Lanes"      | min_lanes  | max_lanes
  collectors      | "Collectors" | 0          | max_collectors
}

pub fn Setting.value_in(self, current: Plan) -> Int {
  match self {
    :vehicles => current.traffic.vehicles
    :cash => current.traffic.mix.cash
    :card => current.traffic.mix.card
    :tag => current.traffic.mix.tag
    :breaks => current.shift.breaks
    :cash_drops => current.shift.cash_drops
    :lanes => current.layout.size
    :collectors => current.collectors
  }
}

pub fn Setting.change_to(self, number: Int) -> Edit? {
  claim (result is not none) == (@least <= number <= @most)

  match self {
    :vehicles => Edit.vehicles(try VehicleCount.of(number))
    :cash => Edit.share(:cash, try Percent.of(number))
    :card => Edit.share(:card, try Percent.of(number))
    :tag => Edit.share(:tag, try Percent.of(number))
    :breaks => Edit.breaks(try TripCount.of(number))
    :cash_drops => Edit.cash_drops(try TripCount.of(number))
    :lanes => Edit.lane_count(try LaneCount.of(number))
    :collectors => Edit.collectors(try CollectorCount.of(number))
  }
}

spec fn Setting.is_share(self) -> Bool { self is :cash | :card | :tag }

// A number that's accepted is the one that's used. No other moves, unless both are shares.
pub proof fn entering_sets_just_that(current: Plan, setting: Setting, number: Int, other: Setting) {
  claim if setting.change_to(number) is some(change) {
    setting.value_in(current.edited(change)) == number
  }

  claim if setting.change_to(number) is some(change)
      and other != setting
      and not (setting.is_share() and other.is_share()) {
    other.value_in(current.edited(change)) == other.value_in(current)
  }
}
