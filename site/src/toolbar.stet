// The page's name, and the buttons that act on both plans.
import icons { Icon }
import ./desk { Desk }
import ./state
import ./steps

pub view Toolbar() {
  <header>
    <p>"Toll Plaza Lane Plan"</p>
    <Tool label="Undo" disabled={not steps.history.can_undo()} on.click={state.step_back()}>
      <Icon name={icons.undo_2}/>
    </Tool>
    <Tool label="Redo" disabled={not steps.history.can_redo()} on.click={state.step_forward()}>
      <Icon name={icons.redo_2}/>
    </Tool>
    <Tool label="Reset to sample" disabled={state.committed == Desk()} on.click={state.reset()}>
      <Icon name={icons.rotate_ccw}/>
    </Tool>
    <Tool label="Print" on.click={Window.print()}><Icon name={icons.printer}/></Tool>
  </header>
}

view Tool(label: Str, children: view(), ...button) {
  <button class="ghost small" aria-label={label} ...>
    children()
    <span class="wide-only">{label}</span>
  </button>
}
