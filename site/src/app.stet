import icons { Icon }
import widgets/shortcuts
import widgets/toasts
import widgets/tooltips
import ./arranging
import ./controls { Controls }
import ./hand
import ./headline
import ./markers { FixedMarkers }
import ./method { Method }
import ./panel { Panel }
import ./state
import ./suggestions { Suggestions }
import ./toolbar { Toolbar }

type Shortcut = undo | redo

const commands = [
  shortcuts.Command { id: Shortcut.undo, label: "Undo", keys: "mod+z" },
  shortcuts.Command { id: Shortcut.redo, label: "Redo", keys: "mod+shift+z" },
]

view Page() {
  var listener = shortcuts.Listener()

  fn run_shortcut(press: KeyEvent) {
    if press.key == "Escape" { hand.let_go() }
    shortcut = @listener.press(press, commands) else return
    match shortcut {
      :undo => state.step_back()
      :redo => state.step_forward()
    }
  }

  <main on.keydown={run_shortcut(event)}>
    <Toolbar/>
    <Lead/>
    <div class="spread">
      <Plans/>
      <Controls/>
    </div>
    <Suggestions/>
    <Method/>
    <arranging.DraggedMarker/>
    <toasts.ToastList/>
    <tooltips.Tooltips/>
  </main>
}

view Plans() {
  live are_same = state.plans.pinned == state.plans.trial

  <Panel id="pinned" title="Pinned plan" figures={state.pinned}>
    view buttons() {
      <button class="small" disabled={@are_same} on.click={state.start_from_pinned()}>
        "Copy to the trial"
      </button>
    }
    view markers() { <FixedMarkers layout={state.pinned.plan.layout}/> }
  </Panel>
  <Panel id="trial" title="Trial plan" figures={state.trial}>
    view buttons() {
      <button class="primary small" disabled={@are_same} on.click={state.pin()}>
        <Icon name={icons.pin}/>"Pin this plan"
      </button>
    }
    view markers() { <arranging.MovableMarkers/> }
  </Panel>
}

view Lead() {
  <div class="lead">
    <h1 aria-live="polite">{headline.write(state.pinned, state.trial)}</h1>
    if state.pinned.plan.has_conditions_of(state.trial.plan) {
      <p>
        "Every staffed booth is somewhere a person has to walk to. Drag markers onto the trial "
        "plan, and see who pays for the change."
      </p>
    } else {
      <p class="caution">
        <strong class="spot">"Not like for like. "</strong>
        "The pinned plan keeps the traffic and trips that it was pinned with. "
        <button class="link" on.click={state.match_conditions()}>"Give it the trial’s"</button>
      </p>
    }
  </div>
}
