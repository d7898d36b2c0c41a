// Chooses the screen: the question, the menu or the board. Every key passes through here, so this
// is where the claims say which key may do what.
import extra/term_ui as ui
import extra/tui
import ./app { App, Request, Sitting, is_same_contest, is_under_way }
import ./board
import ./computer_turn { lock_time }
import ./menu
import ./question
import ./widgets { bold, reverse_video }

// In a smaller window the game still plays, but some of it is cut off.
const needed_columns = 80
const needed_rows = 22

spec fn is_peg_key(key: tui.Key, mods: tui.Mods) -> Bool {
  (key, mods) is (:enter | :char(' '), :plain)
}

spec fn is_undo_key(key: tui.Key, mods: tui.Mods) -> Bool {
  (key, mods) is (:backspace | :char('u' | 'U'), :plain) | (:char('h'), :ctrl)
}

spec fn is_next_game_key(key: tui.Key, mods: tui.Mods) -> Bool {
  (key, mods) is (:char('n' | 'N'), :plain)
}

spec fn is_swap_key(key: tui.Key, mods: tui.Mods) -> Bool {
  (key, mods) is (:char('c' | 'C'), :plain)
}

spec fn is_start_key(key: tui.Key, mods: tui.Mods) -> Bool {
  (key, mods) is (:char('1' | '2' | '3' | 'f' | 'F'), :plain)
}

spec fn is_yes_key(key: tui.Key, mods: tui.Mods) -> Bool {
  (key, mods) is (:char('y' | 'Y'), :plain)
}

spec fn is_board_shown(app: App) -> Bool { not app.is_menu_open and app.question is none }

// The player was being asked about just this request, and has pressed y.
spec fn is_confirmed(app: App, request: Request) -> Bool {
  app.question == request
    and any ui.is_pressed(key, mods, _) returned true { is_yes_key(key, mods) }
}

// This runs again after every key or timer, so change the state only inside a handler, such as
// `if ui.is_pressed(…)` or `if ui.every(…)`.
pub fn show(edit app: App) {
  // Behind the menu nothing happens to a game, not even a reply, until another is started.
  claim if old app.is_menu_open and App.start never called { app.sitting == old app.sitting }

  // What's under way is never replaced or quit, unless the player answers y.
  claim before App.start(current, level) {
    not is_under_way(current.sitting) or is_confirmed(old app, :start(level))
  }

  claim not is_under_way(app.sitting) or ui.quit never called or is_confirmed(old app, :quit)

  // Nothing happens behind the question either, and declining returns to the same screen.
  claim if old app.question is not none and App.start never called {
    app.sitting == old app.sitting and app.is_menu_open == old app.is_menu_open
  }

  // Only four keys start a new sitting or ask to, and only in the menu.
  claim before App.start(_, level) {
    if old app.question is not none {
      is_confirmed(old app, :start(level))
    } else {
      old app.is_menu_open
        and last ui.is_pressed(key, mods, _) returned true
        and is_start_key(key, mods)
    }
  }

  claim if app.question is some(:start(_)) and app.question != old app.question {
    old app.is_menu_open
      and any ui.is_pressed(key, mods, _) returned true { is_start_key(key, mods) }
  }

  // On the board, only the keys for a peg, an undo, a swap or game 2 change the contest, or else
  // the computer's reply.
  claim if is_board_shown(old app) and not is_same_contest(app.sitting, old app.sitting) {
    ui.after("pause", _) returned true or any ui.is_pressed(key, mods, _) returned true {
      is_peg_key(key, mods)
        or is_undo_key(key, mods)
        or is_swap_key(key, mods)
        or is_next_game_key(key, mods)
    }
  }

  // None of those five stands in for another, and no key counts twice.
  claim before Sitting.press_peg(_) {
    last ui.is_pressed(key, mods, _) returned true and is_peg_key(key, mods)
  }

  claim before Sitting.undo(_) {
    last ui.is_pressed(key, mods, _) returned true and is_undo_key(key, mods)
  }

  claim before Sitting.swap_colors(_) {
    last ui.is_pressed(key, mods, _) returned true and is_swap_key(key, mods)
  }

  claim before Sitting.start_second_game(_) {
    last ui.is_pressed(key, mods, _) returned true and is_next_game_key(key, mods)
  }

  claim before App.play_for_computer(_) { ui.after("pause", _) returned true }
  claim Sitting.press_peg.calls.size <= 1, Sitting.undo.calls.size <= 1
  claim Sitting.swap_colors.calls.size <= 1

  // The computer's peg locks the peg keys, and only a timer unlocks them. Until then, no peg is
  // pressed against the computer.
  claim App.play_for_computer never called or app.peg_lock is not :unlocked
  claim if old app.peg_lock is not :unlocked and app.peg_lock is :unlocked {
    old app.peg_lock is :until_seen and ui.after("lock", lock_time) returned true
  }

  claim before Sitting.press_peg(sitting) {
    sitting.computer is none or old app.peg_lock is :unlocked
  }

  // Without a peg, an undo, a swap, a reply or a new start, the contest stays as it is.
  claim is_same_contest(app.sitting, old app.sitting)
    or Sitting.press_peg called
    or Sitting.undo called
    or Sitting.swap_colors called
    or Sitting.start_second_game called
    or App.play_for_computer called
    or App.start called

  ui.with_size((columns, rows) => ui.column(gap: 1, padding: (2, 1), () => {
    if columns >= needed_columns and rows >= needed_rows {
      ui.label("The Soap Film Border", style: bold)
    } else {
      ui.label("Enlarge the window to {needed_columns}×{needed_rows}", style: reverse_video)
    }

    if app.question is some(request) {
      question.show(edit app, request)
    } else if app.is_menu_open {
      menu.show(edit app)
    } else {
      board.show(edit app)
    }
  }))

  app.peg_lock.release_when_due()
}
