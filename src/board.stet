// The screen on which a game is played, and what each key does there.
import extra/term_ui as ui
import ./app { App, Sitting }
import ./computer_turn { PegLock, pause_time }
import ./keys { is_backspace_pressed, is_escape_pressed, is_pressed_either, is_typed }
import ./panel
import ./picture { Accents }
import ./question
import ./widgets { muted }

pub const flash_time = 450ms

pub fn show(edit app: App) {
  // The player is never left waiting for a reply that wasn't asked for.
  claim if old app.sitting is some(before) and before.computer_to_play() is not none {
    Sitting.undo called
      or (before.can_swap_colors() and Sitting.swap_colors called)
      or ui.after("pause", pause_time) called
  }

  // That goes for an opening that a swap has just handed to the computer, too.
  claim if app.sitting is some(now) and now.computer_to_play() is not none {
    ui.after("pause", pause_time) called
  }

  claim after ui.after(name, _) returned true { name != "pause" or App.play_for_computer called }

  edit sitting = app.sitting else panic("the menu stays open until there's a game")
  draw(sitting)

  // The claims here and in view.stet are about one run of the view, in which any of these might
  // act. So the playing keys come before the timers: one that gives the computer the turn starts
  // its pause in the same run. The leaving keys come last: nothing happens to a game after it's
  // been quit.
  handle_playing_keys(edit sitting, app.peg_lock)
  end_flash_when_due(edit sitting)
  computer_turn.play_when_due(edit app)
  handle_leaving_keys(edit app)
}

fn draw(sitting: Sitting) {
  ui.column(() => {
    ui.row(gap: 3, () => {
      draw_picture(sitting)
      panel.show(sitting)
    })

    // Neither the panel nor the line of keys has room for this, so it takes the row between them.
    ui.label(
      if sitting.can_swap_colors() { "Press c to swap colors with the computer." } else { "" }
    )
    ui.label("arrows move  space peg  p preview  u undo  m menu and rules  q quit", style: muted)
  })
}

fn draw_picture(sitting: Sitting) {
  game = sitting.contest.game
  shown = if sitting.is_previewing { sitting.prospect()?.game else game } else { game }
  cursor = if game.is_over() { none } else { some(sitting.cursor) }
  accents = Accents { cursor, last_peg: game.last_peg, flashing: sitting.swung }
  ui.canvas(width: :fixed(picture.width), height: :fixed(picture.height), (edit frame) => {
    picture.draw(edit frame, shown.film, accents)
  })
}

fn handle_playing_keys(edit sitting: Sitting, peg_lock: PegLock) {
  if is_pressed_either(:left, 'h') { sitting.move_cursor(-1, 0) }
  if is_pressed_either(:down, 'j') { sitting.move_cursor(0, 1) }
  if is_pressed_either(:up, 'k') { sitting.move_cursor(0, -1) }
  if is_pressed_either(:right, 'l') { sitting.move_cursor(1, 0) }
  if not peg_lock.applies_to(sitting) and is_pressed_either(:enter, ' ') { sitting.press_peg() }
  if is_backspace_pressed() or is_typed('u') { sitting.undo() }
  if is_typed('c') { sitting.swap_colors() }
  if is_typed('n') { sitting.start_second_game() }
  if is_typed('p') { sitting.is_previewing = not sitting.is_previewing }
}

fn handle_leaving_keys(edit app: App) {
  if is_escape_pressed() or is_typed('m') { app.is_menu_open = true }
  if is_typed('q') { question.ask_or_do(edit app, :quit) }
}

// A new name is a new timer. So with the count of pegs in it, each peg gets a whole flash, even if
// the one before is still flashing.
fn end_flash_when_due(edit sitting: Sitting) {
  if ui.after("flash {sitting.contest.game.pegs_played}", flash_time) { sitting.swung.clear() }
}
