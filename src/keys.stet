// Reads keys in the same way on every screen.
import extra/term_ui as ui
import extra/tui

// A letter counts as a capital too, so that Caps Lock makes no difference.
pub fn is_typed(key: Char) -> Bool {
  ui.is_pressed(:char(key)) or ui.is_pressed(:char(key.upper_ascii()))
}

// An Esc that arrives along with the next key, as it often does through tmux, is read as Alt and
// that key. Just the Esc counts then. If both did, a stray Alt-y would throw the game away.
pub fn is_escape_pressed() -> Bool {
  var has_alt = false
  ui.on_event(event => {
    has_alt = event is :key(_, mods) and mods.has_alt
    has_alt
  })

  has_alt or ui.is_pressed(:escape)
}

pub fn is_pressed_either(key: tui.Key, letter: Char) -> Bool {
  ui.is_pressed(key) or is_typed(letter)
}

// Some terminals send Ctrl-H for Backspace.
pub fn is_backspace_pressed() -> Bool {
  ui.is_pressed(:backspace) or ui.is_pressed(:char('h'), mods: :ctrl)
}
