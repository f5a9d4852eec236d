// A number that's being typed in a field, and hasn't been entered yet.
import browser

// A mouse's press takes the focus from a field, which enters its number. A finger on a slider or a
// marker doesn't, so the number would wait, and then override what she did after typing it.
pub action finish_before(press: PointerEvent) {
  overlap if running

  if not (press.touch or press.pen) { return }
  field = document.query_selector(".dial input[inputmode]:focus")?.as<HTMLElement>() else return
  field.blur()

  // Stet clears text that isn't a number as its field is left, but only once it has read that text,
  // which it does after this handler.
  await sleep(0ms)
  if field.matches(":invalid") {
    field.focus(prevent_scroll: true)
    field.blur()
  }
}

// Stet leaves "2,400" or "04" in a field as it was typed. Once that's in plain digits, any other
// text there is known to be typing that hasn't been entered.
pub fn write_plainly(entry: EventHandle, number: Int) {
  field =
    browser.event_of(entry)?.target?.as<HTMLInputElement>() else panic("it isn't a field's event")
  field.value = "{number}"
}
