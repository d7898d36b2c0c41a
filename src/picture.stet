// Paints the frame. A square is three cells wide and one high, and the film runs in the gutters of
// one cell between the squares.
import extra/tui { Frame, Style }
import ./film { Color, Film }
import ./grid { Square }

const pitch_across = 4
const pitch_down = 2

// The left wall's column and the top wall's row, which leave room for the labels.
const left = 2
const top = 1

pub const width = left + grid.columns * pitch_across + 1
pub const height = top + grid.rows * pitch_down + 1

// Each side has its own shapes too, so the game can be played without color.
// The colors are numbers in the terminal's palette of 256. A terminal with only 16 gets the nearest
// of those, so two that are close can become one.
pub data Look { name: Text, peg: Text, mark: Text, ink: u8, wash: u8, flash: u8 }

pub table look_of(holder: Color?) -> Look {
  some(:red)  => Look { name: "Red", peg: "●", mark: "+", ink: 203, wash: 52, flash: 160 }
  some(:blue) => Look { name: "Blue", peg: "■", mark: "~", ink: 75, wash: 17, flash: 20 }
  none        => Look { name: "Neutral", peg: " ", mark: "·", ink: 245, wash: 234, flash: 239 }
}

const water: tui.Color = :numbered(234)
const white: tui.Color = :numbered(231)
const sheen: List<u8> = [159, 123, 158, 194, 230, 224, 219, 183, 189]

// Every shortest film runs between a red square and a blue one. Only some run beside a neutral one.
table Stroke | across: Str | down: Str {
  blank      | "   "       | " "
  tied       | "╌╌╌"       | "╎"
  certain    | "━━━"       | "┃"
}

// Where four gutters meet. Their strokes, up, down, left and right, are the digits of a position in
// base 3.
const joints = concat([
  " ╶╺╴╌╼╸╾━╷╭┍╮┬┮┑┭┯╻┎┏┒┰┲┓┱┳",
  "╵╰┕╯┴┶┙┵┷╎├┝┤┼┾┥┽┿╽┟┢┧╁╆┪╅╈",
  "╹┖┗┚┸┺┛┹┻╿┞┡┦╀╄┩╃╇┃┠┣┨╂╊┫╉╋",
])
  .utf8_lossy()
  .char_list()

fn stroke_between(one: Color?, other: Color?) -> Stroke {
  if one == other { :blank } else if one is none or other is none { :tied } else { :certain }
}

// Returns the column and row of the cell in the middle of a square.
pub fn middle_of(square: Square) -> (Int, Int) {
  (left + grid.column_of(square) * pitch_across + 2, top + grid.row_of(square) * pitch_down + 1)
}

// What to point out, besides the pegs and the film.
pub data Accents { cursor: Square? = none, last_peg: Square? = none, flashing: List<Square> = [] }

pub fn draw(edit frame: Frame, film: Film, accents: Accents) {
  draw_walls(edit frame)
  for square in 0..grid.square_count {
    draw_square(edit frame, film, square, accents)
    draw_gutters(edit frame, film, square)
  }
}

fn draw_square(edit frame: Frame, film: Film, square: Square, accents: Accents) {
  (x, y) = middle_of(square)
  look = look_of(film.holders[square])
  is_flashing = accents.flashing.has(square)
  background = tui.Color.numbered(if is_flashing { look.flash } else { look.wash })

  // With 16 colors, each side's flash is the color of its own ink.
  ink = if is_flashing { white } else { tui.Color.numbered(look.ink) }
  (brackets, color) = if square == accents.cursor {
    ("[ ]", white)
  } else {
    (if square == accents.last_peg { "( )" } else { "   " }, ink)
  }

  frame.put(x - 1, y, brackets, Style { color, background, bold: true })
  has_peg = film.pegs[square] is not none
  style = Style { color: ink, background, bold: has_peg, dim: not has_peg and not is_flashing }
  frame.put(x, y, if has_peg { look.peg } else { look.mark }, style)
}

// Draws the gutters to the right of a square and below it, and the joint where they meet.
fn draw_gutters(edit frame: Frame, film: Film, square: Square) {
  (x, y) = middle_of(square)
  column = grid.column_of(square)
  row = grid.row_of(square)
  here = film.holders[square]
  beside = grid.square_at(column + 1, row).map(at => stroke_between(here, film.holders[at]))
  below = grid.square_at(column, row + 1).map(at => stroke_between(here, film.holders[at]))
  if beside is some(stroke) { put_gutter(edit frame, x + 2, y, stroke.down, here) }
  if below is some(stroke) { put_gutter(edit frame, x - 1, y + 1, stroke.across, here) }

  if beside is some(up) and below is some(leftward) {
    diagonal = film.holders[square + grid.columns + 1]
    down = stroke_between(film.holders[square + grid.columns], diagonal)
    rightward = stroke_between(film.holders[square + 1], diagonal)
    joint = joints[27 * Int(up) + 9 * Int(down) + 3 * Int(leftward) + Int(rightward)]
    put_gutter(edit frame, x + 2, y + 1, "{joint}", here)
  }
}

// A gutter with no film is part of the region around it. The film shimmers in diagonal bands.
fn put_gutter(edit frame: Frame, x: Int, y: Int, text: Str, holder: Color?) {
  style = if text.is_blank() {
    Style { background: :numbered(look_of(holder).wash) }
  } else {
    Style { color: :numbered(sheen[(x / pitch_across + y) % sheen.size]), background: water }
  }

  frame.put(x, y, text, style)
}

fn draw_walls(edit frame: Frame) {
  style = Style { color: :numbered(244) }
  wall = "═".repeat(width - left - 2)
  frame.put(left, top, "╔{wall}╗", style)
  frame.put(left, height - 1, "╚{wall}╝", style)
  for y in top + 1..height - 1 {
    frame.put(left, y, "║", style)
    frame.put(width - 1, y, "║", style)
  }

  for column in 0..grid.columns {
    frame.put(middle_of(column).0, 0, grid.column_name(column), style)
  }

  for row in 0..grid.rows {
    frame.put(0, middle_of(row * grid.columns).1, "{row + 1}", style)
  }
}
