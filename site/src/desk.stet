// The two plans that lie side by side.
import json { Json }
import ./plan { Edit, Plan }

// Other files can't write these fields, so only `pin`, `match_conditions` and `reset` change the
// pinned plan.
pub type Desk { pub readonly pinned: Plan, pub readonly trial: Plan }
  claim every method except [pin, match_conditions, reset] { @pinned == old @pinned }
  // The pinned plan only loses stairs that the trial has no lane for when it's replaced.
  claim every method except [pin, reset] {
    every lane in old @pinned.access.stairs {
      lane < old @trial.layout.size or @pinned.access.stairs.has(lane)
    }
  }

pub Desk is Json

pub fn Desk.new() -> Desk {
  Desk {
    pinned: plan.sample,
    trial: Plan { ..plan.sample, layout: [:cash, :cash, :card, :closed, :cash, :card, :tag, :tag] },
  }
}

pub fn Desk.apply(edit self, change: Edit) {
  claim identical(@pinned, old @pinned)
  claim @trial == (old @trial).edited(change)

  @trial = @trial.edited(change)
}

pub fn Desk.pin(edit self) {
  claim @pinned == old @trial and @trial == old @trial

  @pinned = @trial
}

pub fn Desk.start_from_pinned(edit self) {
  claim identical(@pinned, old @pinned) and @trial == @pinned

  @trial = @pinned
}

// Gives the pinned lanes the trial's traffic, shift, building and stairs.
pub fn Desk.match_conditions(edit self) {
  claim @pinned.has_conditions_of(@trial)
  claim @pinned.layout == old @pinned.layout and @trial == old @trial

  // The headline's two plans stay as they were.
  claim @pinned.with_conditions_of(@trial) == (old @pinned).with_conditions_of(old @trial)

  @pinned = @pinned.with_conditions_of(@trial)
}

pub fn Desk.reset(edit self) { self = Desk() }
