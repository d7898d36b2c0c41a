// What the screen shows, and what each key does.
import extra/term_ui as ui
import extra/tui
import ./app { App, Request, Sitting, is_same_contest, is_under_way }
import ./keys { is_backspace_pressed, is_escape_pressed, is_pressed_either, is_typed }
import ./menu
import ./panel
import ./picture { Accents }
import ./question
import ./widgets { bold, muted, reverse_video }

// In a smaller window the game still plays, but some of it is cut off.
const needed_columns = 80
const needed_rows = 22

// The computer waits, so that the player sees what their own peg did.
const reply_delay = 900ms
const flash_time = 450ms

// How long the peg keys are ignored once the computer's peg is on the screen.
const time_to_see_reply = 150ms

spec fn is_peg_key(key: tui.Key, mods: tui.Mods) -> Bool {
  (key, mods) is (:enter | :char(' '), :plain)
}

spec fn is_undo_key(key: tui.Key, mods: tui.Mods) -> Bool {
  (key, mods) is (:backspace | :char('u' | 'U'), :plain) | (:char('h'), :ctrl)
}

spec fn is_next_game_key(key: tui.Key, mods: tui.Mods) -> Bool {
  (key, mods) is (:char('n' | 'N'), :plain)
}

spec fn is_swap_key(key: tui.Key, mods: tui.Mods) -> Bool {
  (key, mods) is (:char('c' | 'C'), :plain)
}

spec fn is_start_key(key: tui.Key, mods: tui.Mods) -> Bool {
  (key, mods) is (:char('1' | '2' | '3' | 'f' | 'F'), :plain)
}

spec fn is_yes_key(key: tui.Key, mods: tui.Mods) -> Bool {
  (key, mods) is (:char('y' | 'Y'), :plain)
}

spec fn is_board_shown(app: App) -> Bool { not app.is_menu_open and app.question is none }

// The player was being asked about just this request, and has pressed y.
spec fn is_confirmed(app: App, request: Request) -> Bool {
  app.question == request
    and any ui.is_pressed(key, mods, _) returned true { is_yes_key(key, mods) }
}

// This runs again after every key or timer, so change the state only inside a handler, such as
// `if ui.is_pressed(…)` or `if ui.every(…)`.
pub fn show(edit app: App) {
  // Behind the menu nothing happens to a game, not even a reply, until another is started.
  claim if old app.is_menu_open and App.start never called { app.sitting == old app.sitting }

  // What's under way is never replaced or quit, unless the player answers y.
  claim before App.start(current, level) {
    not is_under_way(current.sitting) or is_confirmed(old app, :start(level))
  }

  claim not is_under_way(app.sitting) or ui.quit never called or is_confirmed(old app, :quit)

  // Nothing happens behind the question either, and declining returns to the same screen.
  claim if old app.question is not none and App.start never called {
    app.sitting == old app.sitting and app.is_menu_open == old app.is_menu_open
  }

  // Only four keys start a new sitting or ask to, and only in the menu.
  claim before App.start(_, level) {
    if old app.question is not none {
      is_confirmed(old app, :start(level))
    } else {
      old app.is_menu_open
        and last ui.is_pressed(key, mods, _) returned true
        and is_start_key(key, mods)
    }
  }

  claim if app.question is some(:start(_)) and app.question != old app.question {
    old app.is_menu_open
      and any ui.is_pressed(key, mods, _) returned true { is_start_key(key, mods) }
  }

  // On the board, only the keys for a peg, an undo, a swap or game 2 change the contest, or else
  // the computer's reply.
  claim if is_board_shown(old app) and not is_same_contest(app.sitting, old app.sitting) {
    ui.after("reply", _) returned true or any ui.is_pressed(key, mods, _) returned true {
      is_peg_key(key, mods)
        or is_undo_key(key, mods)
        or is_swap_key(key, mods)
        or is_next_game_key(key, mods)
    }
  }

  // None of those five stands in for another, and no key counts twice.
  claim before Sitting.press_peg(_) {
    last ui.is_pressed(key, mods, _) returned true and is_peg_key(key, mods)
  }

  claim before Sitting.undo(_) {
    last ui.is_pressed(key, mods, _) returned true and is_undo_key(key, mods)
  }

  claim before Sitting.swap_colors(_) {
    last ui.is_pressed(key, mods, _) returned true and is_swap_key(key, mods)
  }

  claim before Sitting.start_second_game(_) {
    last ui.is_pressed(key, mods, _) returned true and is_next_game_key(key, mods)
  }

  claim before App.play_for_computer(_) { ui.after("reply", _) returned true }
  claim Sitting.press_peg.calls.size <= 1, Sitting.undo.calls.size <= 1
  claim Sitting.swap_colors.calls.size <= 1

  // Against the computer, no peg is pressed until its last one has been seen, which takes a timer.
  claim before Sitting.press_peg(sitting) { sitting.computer is none or old app.reply is :seen }
  claim if old app.reply is not :seen and app.reply is :seen {
    old app.reply is :just_drawn and ui.after("reply seen", time_to_see_reply) returned true
  }

  claim every App.play_for_computer(played) returned _ {
    played.reply is not :undrawn or app.reply is not :seen
  }

  // Without a peg, an undo, a swap, a reply or a new start, the contest stays as it is.
  claim is_same_contest(app.sitting, old app.sitting)
    or Sitting.press_peg called
    or Sitting.undo called
    or Sitting.swap_colors called
    or Sitting.start_second_game called
    or App.play_for_computer called
    or App.start called

  ui.with_size((columns, rows) => ui.column(gap: 1, padding: (2, 1), () => {
    if columns >= needed_columns and rows >= needed_rows {
      ui.label("The Soap Film Border", style: bold)
    } else {
      ui.label("Enlarge the window to {needed_columns}×{needed_rows}", style: reverse_video)
    }

    if app.question is some(request) {
      question.show(edit app, request)
    } else if app.is_menu_open {
      menu.show(edit app)
    } else {
      game_screen(edit app)
    }
  }))

  follow_reply(edit app)
}

// A timer that's set along with the computer's peg counts from before it began to think. So the
// first one only waits for the next frame, and the second counts from there.
fn follow_reply(edit app: App) {
  match app.reply {
    :undrawn => if ui.after("reply drawn", 1ms) { app.reply = :just_drawn }
    :just_drawn => if ui.after("reply seen", time_to_see_reply) { app.reply = :seen }
    :seen => {}
  }
}

fn game_screen(edit app: App) {
  // The player is never left waiting for a reply that wasn't asked for.
  claim if old app.sitting is some(before) and before.computer_to_play() is not none {
    Sitting.undo called
      or (before.can_swap_colors() and Sitting.swap_colors called)
      or ui.after("reply", reply_delay) called
  }

  // That goes for an opening that a swap has just handed to the computer, too.
  claim if app.sitting is some(now) and now.computer_to_play() is not none {
    ui.after("reply", reply_delay) called
  }

  claim after ui.after(name, _) returned true { name != "reply" or App.play_for_computer called }

  ignores_peg_keys = app.ignores_peg_keys()
  edit sitting = app.sitting else panic("the menu stays open until there's a game")
  ui.column(() => {
    ui.row(gap: 3, () => {
      board(sitting)
      panel.show(sitting)
    })

    // Neither the panel nor the line of keys has room for this, so it takes the row between them.
    ui.label(
      if sitting.can_swap_colors() { "Press c to swap colors with the computer." } else { "" }
    )
    ui.label("arrows move  space peg  p preview  u undo  m menu and rules  q quit", style: muted)
  })

  if is_pressed_either(:left, 'h') { sitting.move_cursor(-1, 0) }
  if is_pressed_either(:down, 'j') { sitting.move_cursor(0, 1) }
  if is_pressed_either(:up, 'k') { sitting.move_cursor(0, -1) }
  if is_pressed_either(:right, 'l') { sitting.move_cursor(1, 0) }
  if not ignores_peg_keys and is_pressed_either(:enter, ' ') { sitting.press_peg() }
  if is_backspace_pressed() or is_typed('u') { sitting.undo() }
  if is_typed('c') { sitting.swap_colors() }
  if is_typed('n') { sitting.start_second_game() }
  if is_typed('p') { sitting.is_previewing = not sitting.is_previewing }
  if ui.after("flash {sitting.contest.game.pegs_played}", flash_time) { sitting.swung.clear() }
  if sitting.computer_to_play() is not none and ui.after("reply", reply_delay) {
    app.play_for_computer()
  }

  if is_escape_pressed() or is_typed('m') { app.is_menu_open = true }
  if is_typed('q') { question.ask_or_do(edit app, :quit) }
}

fn board(sitting: Sitting) {
  game = sitting.contest.game
  shown = if sitting.is_previewing { sitting.prospect()?.game else game } else { game }
  cursor = if game.is_over() { none } else { some(sitting.cursor) }
  accents = Accents { cursor, last_peg: game.last_peg, flashing: sitting.swung }
  ui.canvas(width: :fixed(picture.width), height: :fixed(picture.height), (edit frame) => {
    picture.draw(edit frame, shown.film, accents)
  })
}
