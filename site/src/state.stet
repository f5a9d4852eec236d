// The plans on the page, and the ways to change them.
import storage
import widgets/toasts
import ./baselines
import ./desk { Desk }
import ./figures { Figures, whole_hour }
import ./plan { Edit }
import ./settings { Setting }
import ./steps

// `:unsent` is the only area that outlasts a crash of the browser.
live saved =
  storage.slot("toll-plaza-desk", Desk(), area: :unsent, on.outside_change: follow_other_tab())

// Earlier versions of the page saved here. These plans stand in until the first step is taken.
live inherited = storage.slot("toll-plaza-desk", Desk(), area: :local)

// The plans as the last step left them, without any edit that's only being previewed.
pub live committed = @saved.found else @inherited.value

pub live is_save_unreadable =
  @saved.found is none and (@saved.is_unreadable or @inherited.is_unreadable)

// An edit that's shown but not yet made, while a marker or a slider is being dragged.
pub var previewed: Edit? = none

// These are values of their own so that an hour is only run again when its own plan changes.
live pinned_plan = @committed.pinned

live shown_trial_plan = if @previewed is some(change) {
  @committed.trial.edited(change)
} else {
  @committed.trial
}

live baseline_plan = baselines.of(@pinned_plan, @shown_trial_plan)

pub live pinned = Figures(@pinned_plan)

// The trial's figures, with any edit that's being previewed.
pub live shown_trial = Figures(@shown_trial_plan)

// What the headline compares the trial with: the pinned lanes, under the trial's traffic, trips,
// building and stairs. A wider pinned plan keeps its own stairs beyond the trial's last lane.
pub live baseline = Figures(@baseline_plan)

// A preview never reaches the pinned figures, and the headline's are always for the whole hour.
tested claim @pinned.plan == @committed.pinned
tested claim @pinned.minute == whole_hour and @shown_trial.minute == whole_hour
tested claim @baseline.plan.layout == @committed.pinned.layout and @baseline.minute == whole_hour
tested claim baselines.is_for(@baseline.plan, @shown_trial.plan)

// The headline never judges the pinned plan without stairs that the trial has no lane for.
tested claim every lane in @committed.pinned.access.stairs {
  lane < @shown_trial.plan.layout.size or @baseline.plan.access.stairs.has(lane)
}

pub fn preview(change: Edit?) { @previewed = change }

pub fn apply(change: Edit) {
  take_step(it => it.apply(change))
  if @committed.trial.hold_against(change) is some(lane) { explain_hold(lane) }
}

pub fn slide(slider: Setting, change: Edit) { take_step(it => it.apply(change), slider: slider) }

pub fn explain_hold(lane: Int) {
  toasts.show("Lane {lane + 1} is held. Release it in its menu to change its marker.")
}

pub fn pin() { take_step(it => it.pin()) }
pub fn start_from_pinned() { take_step(it => it.start_from_pinned()) }
pub fn pin_baseline() { take_step(it => it.pin_baseline()) }
pub fn reset() { take_step(it => it.reset()) }

pub fn step_back() {
  var next = latest()
  if steps.back(edit next) { save(next) }
}

pub fn step_forward() {
  var next = latest()
  if steps.forward(edit next) { save(next) }
}

fn take_step(step: fn(edit Desk), slider: Setting? = none) {
  before = latest()
  var next = copy before
  step(edit next)
  steps.record(before, next, slider)
  save(next)
}

// A tab that's frozen isn't told when another saves. If a step began from what this one shows, an
// edit could put back a plan that has since been unpinned.
fn latest() -> Desk {
  @saved.read_again()
  @committed
}

fn save(next: Desk) {
  @previewed = none
  @saved.set(next)
}

// Once another tab has saved, an Undo here would wipe out its work.
fn follow_other_tab() {
  steps.forget_all()
  @previewed = none
}
