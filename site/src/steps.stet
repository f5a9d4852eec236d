// What counts as one step for Undo. Each change to the plans is one, except that a press of a key
// on a slider is a single step, however often the key repeats.
import extra/undo
import ./desk { Desk }
import ./settings { Setting }

type LastStep =
  // Nothing can be added to it.
  | finished
  // It was a slider's, so a key that repeats there would carry it on.
  | slid
  // A key is repeating on this slider, whose next change then belongs to the step.
  | repeating(Setting)

pub var history = undo.History<Desk>.new()
var last = LastStep.finished

// `slider` is the one that made the change, if any did. A change that leaves the plans as they were
// leaves nothing to undo.
pub fn record(before: Desk, after: Desk, slider: Setting?) {
  if slider is some(setting) and @last == :repeating(setting) { return }
  if after != before { @history.record(before) }
  @last = if slider is none { :finished } else { :slid }
}

// A slider's change doesn't say what caused it, so the slider reports this beforehand.
pub fn set_key_repeating(slider: Setting, is_repeating: Bool) {
  if @last == :finished { return }
  @last = if is_repeating { :repeating(slider) } else { :slid }
}

// These two return false, and do nothing, if there's no such step.
pub fn back(edit plans: Desk) -> Bool {
  if not @history.undo(edit plans) { return false }
  @last = :finished
  true
}

pub fn forward(edit plans: Desk) -> Bool {
  if not @history.redo(edit plans) { return false }
  @last = :finished
  true
}

pub fn forget_all() {
  @history.clear()
  @last = :finished
}
