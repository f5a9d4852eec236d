import icons { Icon }
import extra/undo
import widgets/toasts
import widgets/tooltips
import ./arranging
import ./controls { Controls }
import ./desk { Desk }
import ./hand
import ./keys
import ./lead { Lead }
import ./markers { FixedMarkers }
import ./method { Method }
import ./panel { Panel }
import ./state
import ./suggestions { Suggestions }
import ./toolbar { Toolbar }

// Editing leaves the pinned plan alone. Whatever a control does, the pinned plan is saved as it was
// found, unless that control has pinned the trial or the baseline, reset, undone or redone.
claim before state.save(next) {
  Desk.pin called
    or Desk.pin_baseline called
    or Desk.reset called
    or undo.History.undo returned true
    or undo.History.redo returned true
    or any state.latest returned found { next.pinned == found.pinned }
}

claim never uses Storage.set except [state.save]

// Only the controls that are meant for those steps can take them.
claim never uses Desk.pin except [PinButton]
claim never uses Desk.pin_baseline except [lead.BaselineButton]
claim never uses Desk.reset except [Toolbar]
claim never uses undo.History.undo except [Toolbar, keys.run_shortcut]
claim never uses undo.History.redo except [Toolbar, keys.run_shortcut]

view Page() {
  <main on.keydown={keys.hear(event)}>
    <Toolbar/>
    if state.is_save_unreadable { <UnreadableNotice/> }
    <Lead/>
    <div class="spread">
      <Plans/>
      <Controls/>
    </div>
    <Suggestions/>
    <Method/>
    <arranging.DraggedMarker/>
    <toasts.ToastList/>
    <tooltips.Tooltips/>
  </main>
}

view Plans() {
  live are_same = state.committed.pinned == state.committed.trial

  <Panel id="pinned" title="Pinned plan" figures={state.pinned}>
    view buttons() {
      <button class="small" disabled={@are_same} on.click={state.start_from_pinned()}>
        "Copy to the trial"
      </button>
    }
    view markers() { <FixedMarkers shown={state.pinned.plan}/> }
  </Panel>
  <Panel id="trial" title="Trial plan" figures={state.shown_trial}>
    view buttons() { <PinButton disabled={@are_same}/> }
    view markers() { <arranging.MovableMarkers/> }
  </Panel>
}

view PinButton(disabled: Bool) {
  // A key can press this in the middle of a drag, so the edit that's on show is made first. The
  // marker is then put down, since dropping it later would undo its swap.
  fn pin_what_shows() {
    if state.previewed is some(change) { state.apply(change) }
    if hand.drag.is_lifted { hand.let_go() }
    state.pin()
  }

  <button class="primary small" disabled={disabled} on.click={pin_what_shows()}>
    <Icon name={icons.pin}/>"Pin this plan"
  </button>
}

view UnreadableNotice() {
  <p class="unreadable" role="alert">
    <strong class="spot">"Your saved plans couldn’t be read. "</strong>
    "Those below aren’t the ones that you left."
  </p>
}
