// What the screen shows, and what each key does.
import extra/term_ui as ui
import extra/tui { Style }
import ./app { App }
import ./picture

// This runs again after every key or timer, so change the state only inside a handler, such as
// `if ui.is_pressed(…)` or `if ui.every(…)`.
pub fn show(edit app: App) {
  ui.column(gap: 1, padding: (2, 1), () => {
    ui.label("The Soap Film Border", style: Style { bold: true })
    ui.canvas(width: :fixed(picture.width), height: :fixed(picture.height), (edit frame) => {
      picture.draw(edit frame, app.cursor)
    })

    ui.key_help()
  })

  if is_pressed_either(:left, 'h') { app.move_cursor(-1, 0) }
  if is_pressed_either(:down, 'j') { app.move_cursor(0, 1) }
  if is_pressed_either(:up, 'k') { app.move_cursor(0, -1) }
  if is_pressed_either(:right, 'l') { app.move_cursor(1, 0) }
  if ui.is_pressed(:char('q'), help: "quit") { ui.quit() }
}

fn is_pressed_either(key: tui.Key, letter: Char) -> Bool {
  ui.is_pressed(key) or ui.is_pressed(:char(letter))
}
