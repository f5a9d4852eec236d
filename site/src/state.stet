// The plans on the page, and the ways to change them.
import extra/undo
import ./desk { Desk }
import ./figures { Figures }
import ./plan { Edit }

pub var plans = Desk()
pub var history = undo.History<Desk>.new()

// This is a value of its own so that an edit to the trial doesn't run the pinned hour again.
live pinned_plan = @plans.pinned

pub live pinned = Figures(@pinned_plan)
pub live trial = Figures(@plans.trial)

pub fn apply(change: Edit) { take_step(it => it.apply(change)) }
pub fn pin() { take_step(it => it.pin()) }
pub fn start_from_pinned() { take_step(it => it.start_from_pinned()) }
pub fn reset() { take_step(it => it = Desk()) }

pub fn step_back() { @history.undo(edit @plans) }
pub fn step_forward() { @history.redo(edit @plans) }

// A step that changes nothing leaves nothing to undo.
fn take_step(step: fn(edit Desk)) {
  var next = @plans
  step(edit next)
  if next == @plans { return }
  @history.record(@plans)
  @plans = next
}
