// The keys that work anywhere on the page.
import widgets/shortcuts
import ./hand
import ./state

type Shortcut = undo | redo

const commands = [
  shortcuts.Command { id: Shortcut.undo, label: "Undo", keys: "mod+z" },
  shortcuts.Command { id: Shortcut.redo, label: "Redo", keys: "mod+shift+z" },
]

var listener = shortcuts.Listener()

pub fn hear(press: KeyEvent) {
  if press.key == "Escape" { hand.let_go() }
  if @listener.press(press, commands) is some(shortcut) { run_shortcut(shortcut) }
}

// A field normally keeps Undo and Redo for its text. Once its number has been entered, there's no
// typing left to undo, so they belong to the plans again.
pub fn hear_in_settled_field(press: KeyEvent) { hear(KeyEvent { ..press, in_text_field: false }) }

fn run_shortcut(shortcut: Shortcut) {
  match shortcut {
    :undo => state.step_back()
    :redo => state.step_forward()
  }
}
