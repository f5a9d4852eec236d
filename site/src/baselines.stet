// A baseline is what the trial is compared with, so that only the lanes differ. It's the pinned
// plan with the trial's traffic, trips, building and stairs, except that a wider pinned plan keeps
// its own stairs beyond the trial's last lane.
import ./lane_sets
import ./plan { Access, LaneCount, Plan }

pub fn of(pinned: Plan, trial: Plan) -> Plan {
  claim result.layout == pinned.layout and is_for(result, trial)
  claim result.holds == pinned.holds and result.collectors == pinned.collectors
  claim every lane in 0..pinned.layout.size {
    result.access.stairs.has(lane)
      == (if lane < trial.layout.size {
        trial.access.stairs.has(lane)
      } else {
        pinned.access.stairs.has(lane)
      })
  }

  baseline = Plan {
    ..copy pinned,
    traffic: trial.traffic,
    shift: trial.shift,
    access: access_of(pinned, trial),
  }

  proof lane_sets.are_equal_by_members(baseline.access.stairs, access_of(baseline, trial).stairs)
  baseline
}

fn access_of(pinned: Plan, trial: Plan) -> Access {
  shared = trial.access.within(pinned.layout.size)
  Access {
    ..shared,
    stairs: lane_sets.spliced(shared.stairs, trial.layout.size, pinned.access.stairs),
  }
}

// Whether a plan is a baseline for this trial just as it stands.
pub fn is_for(baseline: Plan, trial: Plan) -> Bool {
  claim result == (of(baseline, trial) == baseline)

  baseline.traffic == trial.traffic
    and baseline.shift == trial.shift
    and baseline.access == access_of(baseline, trial)
}

// How the line beside the headline words what differs. It has no room to name all four twice.
pub table Differences | names: Str                            | kept: Str {
  numbers             | "traffic and trips"                   | "its own traffic and trips"
  access              | "building and stairs"                 | "its own building and stairs"
  both                | "traffic, trips, building and stairs" | "its own"
}

// How the pinned plan differs from its baseline, if it does.
pub fn differences(pinned: Plan, trial: Plan) -> Differences? {
  claim (result is none) == (of(pinned, trial) == pinned)

  has_own_numbers = pinned.traffic != trial.traffic or pinned.shift != trial.shift
  has_own_access = pinned.access != access_of(pinned, trial)
  match (has_own_numbers, has_own_access) {
    (false, false) => none
    (true, false) => :numbers
    (false, true) => :access
    (true, true) => :both
  }
}

// A pinned plan is its own baseline against a copy that only has more or fewer lanes.
pub proof fn resizing_makes_no_difference(pinned: Plan, count: LaneCount) {
  claim if of(pinned, pinned.edited(:lane_count(count))) returns baseline { baseline == pinned }

  lane_sets.are_equal_by_members(
    pinned.access.stairs,
    access_of(pinned, pinned.edited(:lane_count(count))).stairs,
  )
}
