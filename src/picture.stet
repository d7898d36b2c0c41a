// Paints the frame. A square is three cells wide and one high, with a gutter of one cell around it.
import extra/tui { Frame, Style }
import ./grid { Square }

const pitch_across = 4
const pitch_down = 2

// The left wall's column and the top wall's row, which leave room for the labels.
const left = 2
const top = 1

pub const width = left + grid.columns * pitch_across + 1
pub const height = top + grid.rows * pitch_down + 1

// Returns the column and row of the cell in the middle of a square.
pub fn middle_of(square: Square) -> (Int, Int) {
  (left + grid.column_of(square) * pitch_across + 2, top + grid.row_of(square) * pitch_down + 1)
}

pub fn draw(edit frame: Frame, cursor: Square) {
  draw_walls(edit frame)
  for square in 0..grid.square_count {
    (x, y) = middle_of(square)
    frame.put(x - 1, y, if square == cursor { "[·]" } else { " · " }, Style {})
  }
}

fn draw_walls(edit frame: Frame) {
  style = Style { color: :numbered(244) }
  wall = "═".repeat(width - left - 2)
  frame.put(left, top, "╔{wall}╗", style)
  frame.put(left, height - 1, "╚{wall}╝", style)
  for y in top + 1..height - 1 {
    frame.put(left, y, "║", style)
    frame.put(width - 1, y, "║", style)
  }

  for column in 0..grid.columns {
    frame.put(middle_of(column).0, 0, grid.column_name(column), style)
  }

  for row in 0..grid.rows {
    frame.put(0, middle_of(row * grid.columns).1, "{row + 1}", style)
  }
}
