// The screen on which a game is played, and what each key does there.
import extra/term_ui as ui
import ./app { App, Sitting }
import ./keys { is_backspace_pressed, is_escape_pressed, is_pressed_either, is_typed }
import ./panel
import ./picture { Accents }
import ./question
import ./widgets { muted }

// The computer waits, so that the player sees what their own peg did.
pub const reply_delay = 900ms
pub const flash_time = 450ms

pub fn show(edit app: App) {
  // The player is never left waiting for a reply that wasn't asked for.
  claim if old app.sitting is some(before) and before.computer_to_play() is not none {
    Sitting.undo called
      or (before.can_swap_colors() and Sitting.swap_colors called)
      or ui.after("reply", reply_delay) called
  }

  // That goes for an opening that a swap has just handed to the computer, too.
  claim if app.sitting is some(now) and now.computer_to_play() is not none {
    ui.after("reply", reply_delay) called
  }

  claim after ui.after(name, _) returned true { name != "reply" or App.play_for_computer called }

  ignores_peg_keys = app.ignores_peg_keys()
  edit sitting = app.sitting else panic("the menu stays open until there's a game")
  draw(sitting)
  handle_playing_keys(edit sitting, ignores_peg_keys)
  end_flash_when_due(edit sitting)
  if sitting.computer_to_play() is not none and ui.after("reply", reply_delay) {
    app.play_for_computer()
  }

  handle_leaving_keys(edit app)
}

fn draw(sitting: Sitting) {
  ui.column(() => {
    ui.row(gap: 3, () => {
      draw_picture(sitting)
      panel.show(sitting)
    })

    // Neither the panel nor the line of keys has room for this, so it takes the row between them.
    ui.label(
      if sitting.can_swap_colors() { "Press c to swap colors with the computer." } else { "" }
    )
    ui.label("arrows move  space peg  p preview  u undo  m menu and rules  q quit", style: muted)
  })
}

fn draw_picture(sitting: Sitting) {
  game = sitting.contest.game
  shown = if sitting.is_previewing { sitting.prospect()?.game else game } else { game }
  cursor = if game.is_over() { none } else { some(sitting.cursor) }
  accents = Accents { cursor, last_peg: game.last_peg, flashing: sitting.swung }
  ui.canvas(width: :fixed(picture.width), height: :fixed(picture.height), (edit frame) => {
    picture.draw(edit frame, shown.film, accents)
  })
}

fn handle_playing_keys(edit sitting: Sitting, ignores_peg_keys: Bool) {
  if is_pressed_either(:left, 'h') { sitting.move_cursor(-1, 0) }
  if is_pressed_either(:down, 'j') { sitting.move_cursor(0, 1) }
  if is_pressed_either(:up, 'k') { sitting.move_cursor(0, -1) }
  if is_pressed_either(:right, 'l') { sitting.move_cursor(1, 0) }
  if not ignores_peg_keys and is_pressed_either(:enter, ' ') { sitting.press_peg() }
  if is_backspace_pressed() or is_typed('u') { sitting.undo() }
  if is_typed('c') { sitting.swap_colors() }
  if is_typed('n') { sitting.start_second_game() }
  if is_typed('p') { sitting.is_previewing = not sitting.is_previewing }
}

fn handle_leaving_keys(edit app: App) {
  if is_escape_pressed() or is_typed('m') { app.is_menu_open = true }
  if is_typed('q') { question.ask_or_do(edit app, :quit) }
}

fn end_flash_when_due(edit sitting: Sitting) {
  if ui.after("flash {sitting.contest.game.pegs_played}", flash_time) { sitting.swung.clear() }
}
