// The words beside the board: the scores, whose turn it is or how play ended, and the forecast.
import extra/term_ui as ui
import extra/tui { Style }
import ./app { Sitting }
import ./computer { Level }
import ./contest { MatchResult, Player }
import ./film { Color }
import ./game { Game }
import ./grid
import ./picture { look_of }
import ./widgets { bold, muted, reverse_video }

pub fn show(sitting: Sitting) {
  if sitting.contest.is_match { match_panel(sitting) } else { single_game_panel(sitting) }
}

fn single_game_panel(sitting: Sitting) {
  ui.column(width: :fill, gap: 1, padding: (0, 1), () => {
    scores(sitting.contest.game)
    status(sitting)
    preview_notice(sitting)
    forecast(sitting)
  })
}

// A match has more to say in the same room, so it has fewer gaps. At its fullest, this takes every
// row beside the board.
fn match_panel(sitting: Sitting) {
  ui.column(width: :fill, gap: 1, () => {
    totals(sitting)
    ui.column(() => scores(sitting.contest.game))
    ui.column(() => {
      if sitting.contest.game.is_over() { match_ending(sitting) } else { status(sitting) }
      preview_notice(sitting)
    })

    forecast(sitting)
  })
}

// Each player keeps their row for the whole match, so a total doesn't move when the colors swap.
fn totals(sitting: Sitting) {
  contest = sitting.contest
  ui.column(() => {
    ui.label("Match, game {contest.game_number()} of 2  Color  Total", style: muted)
    for player in Player.all {
      name = role_of(sitting, player).name_with_level()
      color = contest.color_of(player)
      total = "{contest.total(player)}".pad_start(7)
      ui.label("{name.pad_end(20)}{look_of(color).name.pad_end(5)}{total}", style: ink(color))
    }
  })
}

fn scores(game: Game) {
  ui.column(() => {
    ui.label("      Squares  Pegs left", style: muted)
    for color in Color.all {
      pegs = " {look_of(color).peg}".repeat(game.pegs_left(color))
      ui.label("{score_line(color, game.film.score(color))} {pegs}", style: ink(color))
    }

    ui.label(score_line(none, game.film.neutral_count()), style: muted)
  })

  ui.label("The film is {game.film.length.with_noun("edge", "edges")} long.")
}

fn score_line(holder: Color?, count: Int) -> Text {
  look = look_of(holder)
  "{look.mark} {look.name.pad_end(8)}{"{count}".pad_start(3)}"
}

fn ink(color: Color) -> Style { Style { color: :numbered(look_of(color).ink), bold: true } }

fn status(sitting: Sitting) {
  game = sitting.contest.game
  match game.outcome() {
    some(:won(color)) => {
      ui.text("{player_name(sitting, color)} wins, {tally(game, color)}!", style: ink(color))
    }
    some(:draw) => ui.text("It's a draw, {game.film.score(:red)} squares each.", style: bold)
    none => ui.text("{player_name(sitting, game.turn())} to play.", style: ink(game.turn()))
  }

  if game.is_over() {
    // With a gap between these, a result of two lines wouldn't fit above the preview's notice.
    ui.column(() => {
      ui.text("Press m for a new game.")
      refusal(sitting)
    })
  } else {
    refusal(sitting)
  }
}

// Says how either game of a match ended, and what comes next.
fn match_ending(sitting: Sitting) {
  game = sitting.contest.game
  number = sitting.contest.game_number()
  if game.outcome() is some(:won(color)) {
    ui.text("{look_of(color).name} won game {number}, {tally(game, color)}.")
  } else {
    ui.text("Game {number} was drawn, {game.film.score(:red)} squares each.")
  }

  if sitting.contest.match_result() is some(ending) {
    match_result(sitting, ending)
    ui.text("Press m for a new game or match.")
  } else {
    ui.text("Press n to start game 2.", style: bold)
  }

  refusal(sitting)
}

fn match_result(sitting: Sitting, ending: MatchResult) {
  contest = sitting.contest
  match ending {
    :won(player) => {
      who_wins = role_of(sitting, player).wins()
      score = "{contest.total(player)} to {contest.total(player.rival())}"
      ui.text("{who_wins} the match, {score}!", style: ink(contest.color_of(player)))
    }
    :draw => ui.text("The match is a draw, {contest.total(:one)} each.", style: bold)
  }
}

fn tally(game: Game, winner: Color) -> Text {
  "{game.film.score(winner)} squares to {game.film.score(winner.rival())}"
}

fn refusal(sitting: Sitting) {
  reason = sitting.refusal else return
  ui.text(match reason {
    :occupied => "There's already a peg at {grid.square_name(sitting.cursor)}."
    :game_over => "All the pegs are in."
  })
}

fn preview_notice(sitting: Sitting) {
  if sitting.is_previewing {
    ui.label(" Preview is on: p turns it off", style: reverse_video)
  }
}

// Says what a peg at the cursor would do, since the shortest film is hard to see by eye.
fn forecast(sitting: Sitting) {
  next = sitting.prospect() else return
  has_totals = next.game_number() == 2
  ui.column(() => {
    heading = "With a peg at {grid.square_name(sitting.cursor)}:"
    ui.label(if has_totals { "{heading.pad_end(27)}Total" } else { heading })
    for color in Color.all {
      score = next.game.film.score(color)
      gain = score - sitting.contest.game.film.score(color)
      change = if gain > 0 { "  +{gain}" } else if gain < 0 { "  {gain}" } else { "" }
      var line = "{score_line(color, score)}{change}"
      if has_totals {
        player = next.player_with(color)
        total = "{next.total(player)}".pad_start(4)
        line = "{line.pad_end(20)}{role_of(sitting, player).short_name().pad_end(8)}{total}"
      }

      ui.label(line, style: Style { color: :numbered(look_of(color).ink) })
    }
  })
}

// Who a player is, and what each part of the panel calls them.
type Role = you | computer(Level) | friend(Int)

fn role_of(sitting: Sitting, player: Player) -> Role {
  seat = sitting.computer else return :friend(player.number)
  if seat.player == player { :computer(seat.level) } else { :you }
}

table Role.short_name(self) -> Text {
  :you            => "You"
  :computer(_)    => "Computer"
  :friend(number) => "Player {number}"
}

table Role.name_with_level(self) -> Text {
  :computer(level)   => "{@short_name()} ({level})"
  :you or :friend(_) => @short_name()
}

// Friends only need numbers in a match, where their colors change.
table Role.after_color(self, is_match: Bool) -> Text {
  :you             | _     => " (you)"
  :computer(level) | _     => " ({level} computer)"
  :friend(_)       | true  => " ({@short_name()})"
  :friend(_)       | false => ""
}

table Role.wins(self) -> Text {
  :you             => "You win"
  :computer(level) => "The {level} computer wins"
  :friend(_)       => "{@short_name()} wins"
}

// Names a color and who has it, as in "Red (you)".
fn player_name(sitting: Sitting, color: Color) -> Text {
  role = role_of(sitting, sitting.contest.player_with(color))
  "{look_of(color).name}{role.after_color(sitting.contest.is_match)}"
}
