// What the screen shows, and what each key does.
import extra/term_ui as ui
import extra/tui { Style }
import ./app { App }
import ./film { Color }
import ./game { Game }
import ./grid
import ./picture { Accents, look_of }

const bold = Style { bold: true }
const muted = Style { dim: true }

// This runs again after every key or timer, so change the state only inside a handler, such as
// `if ui.is_pressed(…)` or `if ui.every(…)`.
pub fn show(edit app: App) {
  ui.column(gap: 1, padding: (2, 1), () => {
    ui.label("The Soap Film Border", style: bold)
    ui.row(gap: 3, () => {
      board(app)
      ui.column(width: :fill, gap: 1, padding: (0, 1), () => {
        scores(app.game)
        status(app)
      })
    })

    ui.label("arrows move  space peg  q quit", style: muted)
  })

  if is_pressed_either(:left, 'h') { app.move_cursor(-1, 0) }
  if is_pressed_either(:down, 'j') { app.move_cursor(0, 1) }
  if is_pressed_either(:up, 'k') { app.move_cursor(0, -1) }
  if is_pressed_either(:right, 'l') { app.move_cursor(1, 0) }
  if is_pressed_either(:enter, ' ') { app.press_peg() }
  if ui.is_pressed(:char('q')) { ui.quit() }
}

fn is_pressed_either(key: tui.Key, letter: Char) -> Bool {
  ui.is_pressed(key) or ui.is_pressed(:char(letter))
}

fn board(app: App) {
  cursor = if app.game.is_over() { none } else { some(app.cursor) }
  ui.canvas(width: :fixed(picture.width), height: :fixed(picture.height), (edit frame) => {
    picture.draw(edit frame, app.game.film, Accents { cursor, last_peg: app.game.last_peg })
  })
}

fn scores(game: Game) {
  ui.column(() => {
    ui.label("      Squares  Pegs left", style: muted)
    for color in Color.all {
      pegs = " {look_of(color).peg}".repeat(game.pegs_left(color))
      ui.label("{score_line(color, game.film.score(color))} {pegs}", style: ink(color))
    }

    ui.label(score_line(none, game.film.neutral_count()), style: muted)
  })

  ui.label("The film is {game.film.length.with_noun("edge", "edges")} long.")
}

fn score_line(holder: Color?, count: Int) -> Text {
  look = look_of(holder)
  "{look.mark} {look.name.pad_end(8)}{"{count}".pad_start(3)}"
}

fn ink(color: Color) -> Style { Style { color: look_of(color).ink, bold: true } }

fn status(app: App) {
  game = app.game
  match game.outcome() {
    some(:won(color)) => {
      tally = "{game.film.score(color)} squares to {game.film.score(color.rival())}"
      ui.text("{look_of(color).name} wins, {tally}!", style: ink(color))
    }
    some(:draw) => ui.text("It's a draw, {game.film.score(:red)} squares each.", style: bold)
    none => ui.text("{look_of(game.turn()).name} to play.", style: ink(game.turn()))
  }

  if app.refusal is some(refusal) {
    ui.text(match refusal {
      :occupied => "There's already a peg at {grid.square_name(app.cursor)}."
      :game_over => "All the pegs are in."
    })
  }
}
