// The column of controls beside the trial plan.
import widgets/toasts
import ./arranging { Tray }
import ./keys
import ./plan { Side }
import ./replay { Replay }
import ./settings { Setting }
import ./state
import ./steps
import ./typing

pub view Controls() {
  <aside aria-label="The trial plan’s settings">
    <section>
      <h2>"Drag onto a lane"</h2>
      <Tray/>
      <Dial setting={:lanes}/>
    </section>
    <section>
      <h2>"Your plaza and crew"</h2>
      <BuildingSide/>
      <Dial setting={:collectors}/>
      <p>"Click a lane’s marker to add stairs there, or to hold it."</p>
    </section>
    <section>
      <h2>"Traffic in the busiest hour"</h2>
      <Dial setting={:vehicles}/>
      <Dial setting={:cash}/>
      <Dial setting={:card}/>
      <Dial setting={:tag}/>
    </section>
    <section>
      <h2>"A collector’s trips in a shift"</h2>
      <Dial setting={:breaks}/>
      <Dial setting={:cash_drops}/>
    </section>
    <section>
      <h2>"Watch the queues build"</h2>
      <Replay/>
    </section>
  </aside>
}

view BuildingSide() {
  <div class="dial">
    <span>"Building"</span>
    <div class="segmented">
      for side in Side.all {
        <button
          class="small"
          aria-label="Building on the {side.name}"
          aria-pressed={state.shown_trial.plan.access.building == side}
          on.click={state.apply(:building(side))}
        >
          {side.label}
        </button>
      }
    </div>
  </div>
}

// A slider to explore with, and a field for an exact number.
view Dial(setting: Setting) {
  live number = setting.value_in(state.shown_trial.plan)

  <div class="dial">
    <label for="field-{setting.name}">{setting.label}</label>
    <input
      type="range"
      aria-label="{setting.label} slider"
      min={setting.least}
      max={setting.most}
      value={@number}
      on.pointerdown={typing.finish_before(event)}
      on.input={state.preview(setting.change_to(value))}
      on.pointercancel={state.preview(none)}
      on.keydown={steps.set_key_repeating(event.repeat)}
      on.keyup={steps.set_key_repeating(false)}
      on.pointerup={steps.set_key_repeating(false)}
      on.change={
        change = setting.change_to(value) else panic("a slider stays within its range")
        state.slide(change)
      }
    />
    <input
      id="field-{setting.name}"
      inputmode="numeric"
      value={@number}
      on.change={
        typing.write_plainly(event.handle, value)
        enter(setting, value)
      }
      on.keydown={if value == "{@number}" { keys.hear_in_settled_field(event) }}
    />
  </div>
}

fn enter(setting: Setting, number: Int) {
  match setting.change_to(number) {
    some(change) => state.apply(change)
    none =>
      toasts.show("{setting.label} must be from {setting.least} to {setting.most.with_commas()}.")
  }
}
