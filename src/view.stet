// What the screen shows, and what each key does.
import extra/term_ui as ui
import extra/tui { Style }
import ./app { App, Request, Sitting, is_same_contest, is_under_way }
import ./contest { MatchResult, Player }
import ./film { Color }
import ./game { Game }
import ./grid
import ./keys { is_backspace_pressed, is_escape_pressed, is_pressed_either, is_typed }
import ./menu
import ./picture { Accents, look_of }
import ./question
import ./widgets { bold, muted, reverse_video }

// In a smaller window the game still plays, but some of it is cut off.
const needed_columns = 80
const needed_rows = 22

// The computer waits, so that the player sees what their own peg did.
const reply_delay = 900ms
const flash_time = 450ms

// How long the peg keys are ignored once the computer's peg is on the screen.
const time_to_see_reply = 150ms

spec fn is_peg_key(key: tui.Key, mods: tui.Mods) -> Bool {
  (key, mods) is (:enter | :char(' '), :plain)
}

spec fn is_undo_key(key: tui.Key, mods: tui.Mods) -> Bool {
  (key, mods) is (:backspace | :char('u' | 'U'), :plain) | (:char('h'), :ctrl)
}

spec fn is_next_game_key(key: tui.Key, mods: tui.Mods) -> Bool {
  (key, mods) is (:char('n' | 'N'), :plain)
}

spec fn is_swap_key(key: tui.Key, mods: tui.Mods) -> Bool {
  (key, mods) is (:char('c' | 'C'), :plain)
}

spec fn is_start_key(key: tui.Key, mods: tui.Mods) -> Bool {
  (key, mods) is (:char('1' | '2' | '3' | 'f' | 'F'), :plain)
}

spec fn is_yes_key(key: tui.Key, mods: tui.Mods) -> Bool {
  (key, mods) is (:char('y' | 'Y'), :plain)
}

spec fn is_board_shown(app: App) -> Bool { not app.is_menu_open and app.question is none }

// The player was being asked about just this request, and has pressed y.
spec fn is_confirmed(app: App, request: Request) -> Bool {
  app.question == request
    and any ui.is_pressed(key, mods, _) returned true { is_yes_key(key, mods) }
}

// This runs again after every key or timer, so change the state only inside a handler, such as
// `if ui.is_pressed(…)` or `if ui.every(…)`.
pub fn show(edit app: App) {
  // Behind the menu nothing happens to a game, not even a reply, until another is started.
  claim if old app.is_menu_open and App.start never called { app.sitting == old app.sitting }

  // What's under way is never replaced or quit, unless the player answers y.
  claim before App.start(current, level) {
    not is_under_way(current.sitting) or is_confirmed(old app, :start(level))
  }

  claim not is_under_way(app.sitting) or ui.quit never called or is_confirmed(old app, :quit)

  // Nothing happens behind the question either, and declining returns to the same screen.
  claim if old app.question is not none and App.start never called {
    app.sitting == old app.sitting and app.is_menu_open == old app.is_menu_open
  }

  // Only four keys start a new sitting or ask to, and only in the menu.
  claim before App.start(_, level) {
    if old app.question is not none {
      is_confirmed(old app, :start(level))
    } else {
      old app.is_menu_open
        and last ui.is_pressed(key, mods, _) returned true
        and is_start_key(key, mods)
    }
  }

  claim if app.question is some(:start(_)) and app.question != old app.question {
    old app.is_menu_open
      and any ui.is_pressed(key, mods, _) returned true { is_start_key(key, mods) }
  }

  // On the board, only the keys for a peg, an undo, a swap or game 2 change the contest, or else
  // the computer's reply.
  claim if is_board_shown(old app) and not is_same_contest(app.sitting, old app.sitting) {
    ui.after("reply", _) returned true or any ui.is_pressed(key, mods, _) returned true {
      is_peg_key(key, mods)
        or is_undo_key(key, mods)
        or is_swap_key(key, mods)
        or is_next_game_key(key, mods)
    }
  }

  // None of those five stands in for another, and no key counts twice.
  claim before Sitting.press_peg(_) {
    last ui.is_pressed(key, mods, _) returned true and is_peg_key(key, mods)
  }

  claim before Sitting.undo(_) {
    last ui.is_pressed(key, mods, _) returned true and is_undo_key(key, mods)
  }

  claim before Sitting.swap_colors(_) {
    last ui.is_pressed(key, mods, _) returned true and is_swap_key(key, mods)
  }

  claim before Sitting.start_second_game(_) {
    last ui.is_pressed(key, mods, _) returned true and is_next_game_key(key, mods)
  }

  claim before App.play_for_computer(_) { ui.after("reply", _) returned true }
  claim Sitting.press_peg.calls.size <= 1, Sitting.undo.calls.size <= 1
  claim Sitting.swap_colors.calls.size <= 1

  // Against the computer, no peg is pressed until its last one has been seen, which takes a timer.
  claim before Sitting.press_peg(sitting) { sitting.computer is none or old app.reply is :seen }
  claim if old app.reply is not :seen and app.reply is :seen {
    old app.reply is :just_drawn and ui.after("reply seen", time_to_see_reply) returned true
  }

  claim every App.play_for_computer(played) returned _ {
    played.reply is not :undrawn or app.reply is not :seen
  }

  // Without a peg, an undo, a swap, a reply or a new start, the contest stays as it is.
  claim is_same_contest(app.sitting, old app.sitting)
    or Sitting.press_peg called
    or Sitting.undo called
    or Sitting.swap_colors called
    or Sitting.start_second_game called
    or App.play_for_computer called
    or App.start called

  ui.with_size((columns, rows) => ui.column(gap: 1, padding: (2, 1), () => {
    if columns >= needed_columns and rows >= needed_rows {
      ui.label("The Soap Film Border", style: bold)
    } else {
      ui.label("Enlarge the window to {needed_columns}×{needed_rows}", style: reverse_video)
    }

    if app.question is some(request) {
      question.show(edit app, request)
    } else if app.is_menu_open {
      menu.show(edit app)
    } else {
      game_screen(edit app)
    }
  }))

  follow_reply(edit app)
}

// A timer that's set along with the computer's peg counts from before it began to think. So the
// first one only waits for the next frame, and the second counts from there.
fn follow_reply(edit app: App) {
  match app.reply {
    :undrawn => if ui.after("reply drawn", 1ms) { app.reply = :just_drawn }
    :just_drawn => if ui.after("reply seen", time_to_see_reply) { app.reply = :seen }
    :seen => {}
  }
}

fn game_screen(edit app: App) {
  // The player is never left waiting for a reply that wasn't asked for.
  claim if old app.sitting is some(before) and before.computer_to_play() is not none {
    Sitting.undo called
      or (before.can_swap_colors() and Sitting.swap_colors called)
      or ui.after("reply", reply_delay) called
  }

  // That goes for an opening that a swap has just handed to the computer, too.
  claim if app.sitting is some(now) and now.computer_to_play() is not none {
    ui.after("reply", reply_delay) called
  }

  claim after ui.after(name, _) returned true { name != "reply" or App.play_for_computer called }

  ignores_peg_keys = app.ignores_peg_keys()
  edit sitting = app.sitting else panic("the menu stays open until there's a game")
  ui.column(() => {
    ui.row(gap: 3, () => {
      board(sitting)
      if sitting.contest.is_match { match_panel(sitting) } else { single_game_panel(sitting) }
    })

    // Neither the panel nor the line of keys has room for this, so it takes the row between them.
    ui.label(
      if sitting.can_swap_colors() { "Press c to swap colors with the computer." } else { "" }
    )
    ui.label("arrows move  space peg  p preview  u undo  m menu and rules  q quit", style: muted)
  })

  if is_pressed_either(:left, 'h') { sitting.move_cursor(-1, 0) }
  if is_pressed_either(:down, 'j') { sitting.move_cursor(0, 1) }
  if is_pressed_either(:up, 'k') { sitting.move_cursor(0, -1) }
  if is_pressed_either(:right, 'l') { sitting.move_cursor(1, 0) }
  if not ignores_peg_keys and is_pressed_either(:enter, ' ') { sitting.press_peg() }
  if is_backspace_pressed() or is_typed('u') { sitting.undo() }
  if is_typed('c') { sitting.swap_colors() }
  if is_typed('n') { sitting.start_second_game() }
  if is_typed('p') { sitting.is_previewing = not sitting.is_previewing }
  if ui.after("flash {sitting.contest.game.pegs_played}", flash_time) { sitting.swung.clear() }
  if sitting.computer_to_play() is not none and ui.after("reply", reply_delay) {
    app.play_for_computer()
  }

  if is_escape_pressed() or is_typed('m') { app.is_menu_open = true }
  if is_typed('q') { question.ask_or_do(edit app, :quit) }
}

fn board(sitting: Sitting) {
  game = sitting.contest.game
  shown = if sitting.is_previewing { sitting.prospect()?.game else game } else { game }
  cursor = if game.is_over() { none } else { some(sitting.cursor) }
  accents = Accents { cursor, last_peg: game.last_peg, flashing: sitting.swung }
  ui.canvas(width: :fixed(picture.width), height: :fixed(picture.height), (edit frame) => {
    picture.draw(edit frame, shown.film, accents)
  })
}

fn single_game_panel(sitting: Sitting) {
  ui.column(width: :fill, gap: 1, padding: (0, 1), () => {
    scores(sitting.contest.game)
    status(sitting)
    preview_notice(sitting)
    forecast(sitting)
  })
}

// A match has more to say in the same room, so it has fewer gaps. At its fullest, this takes every
// row beside the board.
fn match_panel(sitting: Sitting) {
  ui.column(width: :fill, gap: 1, () => {
    totals(sitting)
    ui.column(() => scores(sitting.contest.game))
    ui.column(() => {
      if sitting.contest.game.is_over() { match_ending(sitting) } else { status(sitting) }
      preview_notice(sitting)
    })

    forecast(sitting)
  })
}

// Each player keeps their row for the whole match, so a total doesn't move when the colors swap.
fn totals(sitting: Sitting) {
  contest = sitting.contest
  ui.column(() => {
    ui.label("Match, game {contest.game_number()} of 2  Color  Total", style: muted)
    for player in Player.all {
      var name = short_name(sitting, player)
      if sitting.computer is some(seat) and seat.player == player { name += " ({seat.level})" }
      color = contest.color_of(player)
      total = "{contest.total(player)}".pad_start(7)
      ui.label("{name.pad_end(20)}{look_of(color).name.pad_end(5)}{total}", style: ink(color))
    }
  })
}

fn scores(game: Game) {
  ui.column(() => {
    ui.label("      Squares  Pegs left", style: muted)
    for color in Color.all {
      pegs = " {look_of(color).peg}".repeat(game.pegs_left(color))
      ui.label("{score_line(color, game.film.score(color))} {pegs}", style: ink(color))
    }

    ui.label(score_line(none, game.film.neutral_count()), style: muted)
  })

  ui.label("The film is {game.film.length.with_noun("edge", "edges")} long.")
}

fn score_line(holder: Color?, count: Int) -> Text {
  look = look_of(holder)
  "{look.mark} {look.name.pad_end(8)}{"{count}".pad_start(3)}"
}

fn ink(color: Color) -> Style { Style { color: :numbered(look_of(color).ink), bold: true } }

fn status(sitting: Sitting) {
  game = sitting.contest.game
  match game.outcome() {
    some(:won(color)) => {
      ui.text("{player_name(sitting, color)} wins, {tally(game, color)}!", style: ink(color))
    }
    some(:draw) => ui.text("It's a draw, {game.film.score(:red)} squares each.", style: bold)
    none => ui.text("{player_name(sitting, game.turn())} to play.", style: ink(game.turn()))
  }

  if game.is_over() {
    // With a gap between these, a result of two lines wouldn't fit above the preview's notice.
    ui.column(() => {
      ui.text("Press m for a new game.")
      refusal(sitting)
    })
  } else {
    refusal(sitting)
  }
}

// Says how either game of a match ended, and what comes next.
fn match_ending(sitting: Sitting) {
  game = sitting.contest.game
  number = sitting.contest.game_number()
  if game.outcome() is some(:won(color)) {
    ui.text("{look_of(color).name} won game {number}, {tally(game, color)}.")
  } else {
    ui.text("Game {number} was drawn, {game.film.score(:red)} squares each.")
  }

  if sitting.contest.match_result() is some(ending) {
    match_result(sitting, ending)
    ui.text("Press m for a new game or match.")
  } else {
    ui.text("Press n to start game 2.", style: bold)
  }

  refusal(sitting)
}

fn match_result(sitting: Sitting, ending: MatchResult) {
  contest = sitting.contest
  match ending {
    :won(player) => {
      who_wins = match sitting.computer {
        none => "Player {player.number} wins"
        some(seat) if seat.player == player => "The {seat.level} computer wins"
        some(_) => "You win"
      }

      score = "{contest.total(player)} to {contest.total(player.rival())}"
      ui.text("{who_wins} the match, {score}!", style: ink(contest.color_of(player)))
    }
    :draw => ui.text("The match is a draw, {contest.total(:one)} each.", style: bold)
  }
}

fn tally(game: Game, winner: Color) -> Text {
  "{game.film.score(winner)} squares to {game.film.score(winner.rival())}"
}

fn refusal(sitting: Sitting) {
  reason = sitting.refusal else return
  ui.text(match reason {
    :occupied => "There's already a peg at {grid.square_name(sitting.cursor)}."
    :game_over => "All the pegs are in."
  })
}

fn preview_notice(sitting: Sitting) {
  if sitting.is_previewing {
    ui.label(" Preview is on: p turns it off", style: reverse_video)
  }
}

// Says what a peg at the cursor would do, since the shortest film is hard to see by eye.
fn forecast(sitting: Sitting) {
  next = sitting.prospect() else return
  has_totals = next.game_number() == 2
  ui.column(() => {
    heading = "With a peg at {grid.square_name(sitting.cursor)}:"
    ui.label(if has_totals { "{heading.pad_end(27)}Total" } else { heading })
    for color in Color.all {
      score = next.game.film.score(color)
      gain = score - sitting.contest.game.film.score(color)
      change = if gain > 0 { "  +{gain}" } else if gain < 0 { "  {gain}" } else { "" }
      var line = "{score_line(color, score)}{change}"
      if has_totals {
        player = next.player_with(color)
        total = "{next.total(player)}".pad_start(4)
        line = "{line.pad_end(20)}{short_name(sitting, player).pad_end(8)}{total}"
      }

      ui.label(line, style: Style { color: :numbered(look_of(color).ink) })
    }
  })
}

fn short_name(sitting: Sitting, player: Player) -> Text {
  seat = sitting.computer else return "Player {player.number}"
  if seat.player == player { "Computer" } else { "You" }
}

fn player_name(sitting: Sitting, color: Color) -> Text {
  name = look_of(color).name
  player = sitting.contest.player_with(color)
  match sitting.computer {
    none => if sitting.contest.is_match { "{name} (Player {player.number})" } else { name }
    some(seat) if seat.player == player => "{name} ({seat.level} computer)"
    some(_) => "{name} (you)"
  }
}
