// The frame's squares, and the grid edges between them.

pub const columns = 9
pub const rows = 7
pub const square_count = columns * rows

// Squares are numbered across each row, from the top left.
pub type Square = Int where 0 <= it < square_count

pub const center: Square = square_count / 2

// Returns none for a place outside the frame.
pub fn square_at(column: Int, row: Int) -> Square? {
  if 0 <= column < columns and 0 <= row < rows { row * columns + column } else { none }
}

pub fn column_of(square: Square) -> Int { square % columns }
pub fn row_of(square: Square) -> Int { square / columns }

pub fn column_name(column: Int) -> Text { "{Char(u8('a' + column))}" }

pub fn square_name(square: Square) -> Text {
  "{column_name(column_of(square))}{row_of(square) + 1}"
}

expect square_name(0) == "a1" and square_name(center) == "e4" and square_name(62) == "i7"
expect square_at(8, 6) == 62 and square_at(9, 0) is none and square_at(0, -1) is none
