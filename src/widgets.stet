// The styles and the widget that the screens share.
import extra/term_ui as ui
import extra/tui { Run, Style }
import ./keys { is_typed }

pub const bold = Style { bold: true }
pub const reverse_video = Style { reverse: true }
pub const muted = Style { dim: true }

// Shows a key and what it does, as a line of the menu or an answer to the question. Returns true
// when that key is pressed.
pub fn choice(key: Char, title: Str) -> Bool {
  key_style = Style { color: :numbered(123), bold: true }
  ui.styled_text([Run { text: "  {key}  ", style: key_style }, Run { text: title }])
  is_typed(key)
}
