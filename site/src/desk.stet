// The two plans that lie side by side.
import json { Json }
import ./baselines
import ./plan { Edit, Plan }

// Other files can't write these fields, so only `pin`, `pin_baseline` and `reset` change the
// pinned plan.
pub type Desk { pub readonly pinned: Plan, pub readonly trial: Plan }
  claim every method except [pin, pin_baseline, reset] { @pinned == old @pinned }
  // The pinned plan only loses stairs that the trial has no lane for when it's replaced.
  claim every method except [pin, reset] {
    every lane in old @pinned.access.stairs {
      lane < old @trial.layout.size or @pinned.access.stairs.has(lane)
    }
  }

pub Desk is Json

pub fn Desk.new() -> Desk {
  Desk {
    pinned: plan.sample,
    trial: Plan { ..plan.sample, layout: [:cash, :cash, :card, :closed, :cash, :card, :tag, :tag] },
  }
}

pub fn Desk.apply(edit self, change: Edit) {
  claim identical(@pinned, old @pinned)
  claim @trial == (old @trial).edited(change)

  @trial = @trial.edited(change)
}

pub fn Desk.pin(edit self) {
  claim @pinned == old @trial and @trial == old @trial

  @pinned = @trial
}

pub fn Desk.start_from_pinned(edit self) {
  claim identical(@pinned, old @pinned) and @trial == @pinned

  @trial = @pinned
}

// Gives the pinned plan the trial's traffic, trips, building and stairs. A wider pinned plan keeps
// its own stairs beyond the trial's last lane.
pub fn Desk.pin_baseline(edit self) {
  claim baselines.is_for(@pinned, @trial)
  claim @pinned.layout == old @pinned.layout and @trial == old @trial

  // The headline's two plans stay as they were.
  claim baselines.of(@pinned, @trial) == baselines.of(old @pinned, old @trial)

  @pinned = baselines.of(@pinned, @trial)
}

pub fn Desk.reset(edit self) { self = Desk() }
