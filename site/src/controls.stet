// The column of controls beside the trial plan.
import ./arranging { Tray }
import ./plan { Side }
import ./replay { Replay }
import ./settings { Setting }
import ./state
import ./steps
import ./typing

pub view Controls() {
  <aside aria-label="The trial plan’s settings">
    <section>
      <h2>"Drag onto a lane"</h2>
      <Tray/>
      <Dial setting={:lanes}/>
    </section>
    <section>
      <h2>"Your plaza and crew"</h2>
      <BuildingSide/>
      <Dial setting={:collectors}/>
      <p>"Click a lane’s marker to add stairs there, or to hold it."</p>
    </section>
    <section>
      <h2>"Traffic in the busiest hour"</h2>
      <Dial setting={:vehicles}/>
      <Dial setting={:cash}/>
      <Dial setting={:card}/>
      <Dial setting={:tag}/>
    </section>
    <section>
      <h2>"A collector’s trips in a shift"</h2>
      <Dial setting={:breaks}/>
      <Dial setting={:cash_drops}/>
    </section>
    <section>
      <h2>"Watch the queues build"</h2>
      <Replay/>
    </section>
  </aside>
}

view BuildingSide() {
  <div class="dial">
    <span>"Building"</span>
    <div class="segmented">
      for side in Side.all {
        <button
          class="small"
          aria-label="Building on the {side.name}"
          aria-pressed={state.shown_trial.plan.access.building == side}
          on.click={state.apply(:building(side))}
        >
          {side.label}
        </button>
      }
    </div>
  </div>
}

// A slider to explore with, and a field for an exact number.
view Dial(setting: Setting) {
  <div class="dial">
    <label for="field-{setting.name}">{setting.label}</label>
    <Slider setting={setting}/>
    <typing.Field id="field-{setting.name}" setting={setting}/>
  </div>
}

// A drag is previewed until it's let go, which makes it one step. A key changes the plan at every
// repeat, so `steps` is told whether one is repeating.
view Slider(setting: Setting) {
  live number = setting.value_in(state.shown_trial.plan)

  <input
    type="range"
    aria-label="{setting.label} slider"
    min={setting.least}
    max={setting.most}
    value={@number}
    on.pointerdown={typing.finish_before(event)}
    on.input={state.preview(setting.change_to(value))}
    on.pointercancel={state.preview(none)}
    on.change={
      change = setting.change_to(value) else panic("a slider stays within its range")
      state.slide(setting, change)
    }
    on.keydown={steps.set_key_repeating(setting, event.repeat)}
    on.keyup={steps.set_key_repeating(setting, false)}
    on.pointerup={steps.set_key_repeating(setting, false)}
  />
}
