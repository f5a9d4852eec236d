// The field in which a setting is typed. Its number is entered, as a step of its own, by Enter or
// by leaving the field. Until then, the keys for Undo and Redo are the field's.
import browser
import widgets/toasts
import ./keys
import ./settings { Setting }
import ./state

pub view Field(setting: Setting, ...input) {
  live number = setting.value_in(state.shown_trial.plan)

  <input
    class="number-field"
    inputmode="numeric"
    value={@number}
    on.change={
      write_plainly(event.handle, value)
      enter(setting, value)
    }
    on.keydown={if is_settled(value, @number) { keys.hear_in_settled_field(event) }}
    ...
  />
}

fn enter(setting: Setting, number: Int) {
  match setting.change_to(number) {
    some(change) => state.apply(change)
    none =>
      toasts.show("{setting.label} must be from {setting.least} to {setting.most.with_commas()}.")
  }
}

// Whether the field has no typing left to undo. An entered number is always written plainly, so any
// other text is still being typed, even "3,000" for 3000.
fn is_settled(text: Str, number: Int) -> Bool { text == plainly(number) }

fn plainly(number: Int) -> Text { "{number}" }

// Stet would leave "2,400" or "04" in the field as it was typed, and it would never be settled.
fn write_plainly(entry: EventHandle, number: Int) {
  field =
    browser.event_of(entry)?.target?.as<HTMLInputElement>() else panic("it isn't a field's event")
  field.value = plainly(number)
}

// A mouse's press takes the focus from a field, which enters its number. A finger on a slider or a
// marker doesn't, so the number would wait, and then override what she did after typing it.
pub action finish_before(press: PointerEvent) {
  overlap if running

  if not (press.touch or press.pen) { return }
  field = document.query_selector(".number-field:focus")?.as<HTMLElement>() else return
  field.blur()

  // Stet clears text that isn't a number as its field is left, but only once it has read that text,
  // which it does after this handler.
  await sleep(0ms)
  if field.matches(":invalid") {
    field.focus(prevent_scroll: true)
    field.blur()
  }
}
