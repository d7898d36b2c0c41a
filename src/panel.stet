// The words beside the board: the scores, whose turn it is or how play ended, and the forecast.
import extra/term_ui as ui
import extra/tui { Style }
import ./app { Sitting }
import ./computer { Level }
import ./contest { Contest, MatchResult, Player }
import ./film { Color }
import ./game { Game, Outcome }
import ./grid
import ./picture { look_of }
import ./widgets { bold, muted, reverse_video }

// A match has more to say in the same room, so it has fewer gaps. At its fullest, it takes every
// row beside the board.
pub fn show(sitting: Sitting) {
  is_match = sitting.contest.is_match
  ui.column(width: :fill, gap: 1, padding: (0, if is_match { 0 } else { 1 }), () => {
    if is_match { totals(sitting) }
    close_gaps_if(is_match, () => scores(sitting.contest.game))
    close_gaps_if(is_match, () => {
      status(sitting)
      preview_notice(sitting)
    })

    forecast(sitting)
  })
}

// This adds a column only where it has to. A small window cuts off each column separately, so even
// one that kept the gaps would change what's left on the screen.
fn close_gaps_if(is_needed: Bool, parts: fn()) {
  if is_needed { ui.column(() => parts()) } else { parts() }
}

// Each player keeps their row for the whole match, so a total doesn't move when the colors swap.
fn totals(sitting: Sitting) {
  contest = sitting.contest
  ui.column(() => {
    ui.label("Match, game {contest.game_number()} of 2  Color  Total", style: muted)
    for player in Player.all {
      name = role_of(sitting, player).name_with_level()
      color = contest.color_of(player)
      total = "{contest.total(player)}".pad_start(7)
      ui.label("{name.pad_end(20)}{look_of(color).name.pad_end(5)}{total}", style: ink(color))
    }
  })
}

fn scores(game: Game) {
  ui.column(() => {
    ui.label("      Squares  Pegs left", style: muted)
    for color in Color.all {
      pegs = " {look_of(color).peg}".repeat(game.pegs_left(color))
      ui.label("{score_line(color, game.film.score(color))} {pegs}", style: ink(color))
    }

    ui.label(score_line(none, game.film.neutral_count()), style: muted)
  })

  ui.label("The film is {game.film.length.with_noun("edge", "edges")} long.")
}

fn score_line(holder: Color?, count: Int) -> Text {
  look = look_of(holder)
  "{look.mark} {look.name.pad_end(8)}{"{count}".pad_start(3)}"
}

fn ink(color: Color) -> Style { Style { color: :numbered(look_of(color).ink), bold: true } }

fn status(sitting: Sitting) {
  game = sitting.contest.game
  if game.outcome() is some(outcome) {
    game_result(sitting, outcome)

    // With a gap between these, a result of two lines wouldn't fit above the preview's notice. In a
    // match, `show` has closed the gaps already.
    close_gaps_if(not sitting.contest.is_match, () => {
      if sitting.contest.match_result() is some(ending) { match_result(sitting, ending) }
      what_comes_next(sitting.contest)
      refusal(sitting)
    })
  } else {
    ui.text("{player_name(sitting, game.turn())} to play.", style: ink(game.turn()))
    refusal(sitting)
  }
}

// In a match this is said quietly, since it's the totals that win.
fn game_result(sitting: Sitting, outcome: Outcome) {
  contest = sitting.contest
  film = contest.game.film
  match outcome {
    :won(color) => {
      tally = "{film.score(color)} squares to {film.score(color.rival())}"
      if contest.is_match {
        ui.text("{look_of(color).name} won game {contest.game_number()}, {tally}.")
      } else {
        ui.text("{player_name(sitting, color)} wins, {tally}!", style: ink(color))
      }
    }
    :draw => {
      tally = "{film.score(:red)} squares each"
      if contest.is_match {
        ui.text("Game {contest.game_number()} was drawn, {tally}.")
      } else {
        ui.text("It's a draw, {tally}.", style: bold)
      }
    }
  }
}

fn match_result(sitting: Sitting, ending: MatchResult) {
  contest = sitting.contest
  match ending {
    :won(player) => {
      who_wins = role_of(sitting, player).wins()
      score = "{contest.total(player)} to {contest.total(player.rival())}"
      ui.text("{who_wins} the match, {score}!", style: ink(contest.color_of(player)))
    }
    :draw => ui.text("The match is a draw, {contest.total(:one)} each.", style: bold)
  }
}

fn what_comes_next(contest: Contest) {
  if contest.is_between_games() {
    ui.text("Press n to start game 2.", style: bold)
  } else if contest.is_match {
    ui.text("Press m for a new game or match.")
  } else {
    ui.text("Press m for a new game.")
  }
}

fn refusal(sitting: Sitting) {
  reason = sitting.refusal else return
  ui.text(match reason {
    :occupied => "There's already a peg at {grid.square_name(sitting.cursor)}."
    :game_over => "All the pegs are in."
  })
}

fn preview_notice(sitting: Sitting) {
  if sitting.is_previewing {
    ui.label(" Preview is on: p turns it off", style: reverse_video)
  }
}

// Says what a peg at the cursor would do, since the shortest film is hard to see by eye.
fn forecast(sitting: Sitting) {
  next = sitting.prospect() else return
  has_totals = next.game_number() == 2
  ui.column(() => {
    heading = "With a peg at {grid.square_name(sitting.cursor)}:"
    ui.label(if has_totals { "{heading.pad_end(27)}Total" } else { heading })
    for color in Color.all {
      score = next.game.film.score(color)
      gain = score - sitting.contest.game.film.score(color)
      change = if gain > 0 { "  +{gain}" } else if gain < 0 { "  {gain}" } else { "" }
      var line = "{score_line(color, score)}{change}"
      if has_totals {
        player = next.player_with(color)
        total = "{next.total(player)}".pad_start(4)
        line = "{line.pad_end(20)}{role_of(sitting, player).short_name().pad_end(8)}{total}"
      }

      ui.label(line, style: Style { color: :numbered(look_of(color).ink) })
    }
  })
}

// Who a player is, and what each part of the panel calls them.
type Role = you | computer(Level) | friend(Int)

fn role_of(sitting: Sitting, player: Player) -> Role {
  seat = sitting.computer else return :friend(player.number)
  if seat.player == player { :computer(seat.level) } else { :you }
}

table Role.short_name(self) -> Text {
  :you            => "You"
  :computer(_)    => "Computer"
  :friend(number) => "Player {number}"
}

table Role.name_with_level(self) -> Text {
  :computer(level)   => "{@short_name()} ({level})"
  :you or :friend(_) => @short_name()
}

// Friends only need numbers in a match, where their colors change.
table Role.after_color(self, is_match: Bool) -> Text {
  :you             | _     => " (you)"
  :computer(level) | _     => " ({level} computer)"
  :friend(_)       | true  => " ({@short_name()})"
  :friend(_)       | false => ""
}

table Role.wins(self) -> Text {
  :you             => "You win"
  :computer(level) => "The {level} computer wins"
  :friend(_)       => "{@short_name()} wins"
}

// Names a color and who has it, as in "Red (you)".
fn player_name(sitting: Sitting, color: Color) -> Text {
  role = role_of(sitting, sitting.contest.player_with(color))
  "{look_of(color).name}{role.after_color(sitting.contest.is_match)}"
}
