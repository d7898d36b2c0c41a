// The frame's squares, and the grid edges between them.

// Small frames hardly ever swing, and on large ones a single last peg takes nearly everything. Odd
// sides leave a center square, so mirroring can't force a draw.
pub const columns = 9
pub const rows = 7
pub const square_count = columns * rows

// Squares are numbered across each row, from the top left.
pub type Square = Int where 0 <= it < square_count

pub const center: Square = square_count / 2

// Returns none for a place outside the frame.
pub fn square_at(column: Int, row: Int) -> Square? {
  if 0 <= column < columns and 0 <= row < rows { row * columns + column } else { none }
}

pub fn column_of(square: Square) -> Int { square % columns }
pub fn row_of(square: Square) -> Int { square / columns }

pub fn column_name(column: Int) -> Text { "{Char(u8('a' + column))}" }

pub fn square_name(square: Square) -> Text {
  "{column_name(column_of(square))}{row_of(square) + 1}"
}

expect square_name(0) == "a1" and square_name(center) == "e4" and square_name(62) == "i7"
expect square_at(8, 6) == 62 and square_at(9, 0) is none and square_at(0, -1) is none

// The grid edge between two neighboring squares. The walls aren't edges, so they cost nothing.
pub data Edge { first: Square, second: Square }

pub const edge_count = (columns - 1) * rows + columns * (rows - 1)
pub type EdgeId = Int where 0 <= it < edge_count

pub const edges: List<Edge> = list_edges()

fn list_edges() -> List<Edge> {
  var found = List<Edge>()
  for square in 0..square_count {
    if column_of(square) < columns - 1 { found.push(Edge { first: square, second: square + 1 }) }
    if row_of(square) < rows - 1 { found.push(Edge { first: square, second: square + columns }) }
  }

  found
}

// One way out of a square. The direction is 1 from the edge's first square, and -1 from its second.
pub data Exit { edge: EdgeId, to: Square, direction: i8 } where direction == 1 or direction == -1

// The ways out of each square.
pub const exits: List<List<Exit>> = List.filled_by(square_count, square => list_exits(square))

fn list_exits(square: Square) -> List<Exit> {
  var found = List<Exit>()
  for id, edge in edges {
    if edge.first == square { found.push(Exit { edge: id, to: edge.second, direction: 1 }) }
    if edge.second == square { found.push(Exit { edge: id, to: edge.first, direction: -1 }) }
  }

  found
}

// Two squares are neighbors if they share a side.
spec fn is_just_before(first: Int, second: Int) -> Bool {
  same_row = first / columns == second / columns
  (same_row and second == first + 1) or second == first + columns
}

pub proof fn each_pair_of_neighbors_has_one_edge() {
  claim edges.size == edge_count
  claim every first in 0..square_count {
    every second in 0..square_count {
      edges.count(edge => edge.first == first and edge.second == second)
        == Int(is_just_before(first, second))
    }
  }
}

pub proof fn exits_match_edges() {
  claim edges.size == edge_count, exits.size == square_count
  claim every from in 0..square_count {
    every exit in exits[from] {
      edge = edges[exit.edge]
      (exit.direction == 1 and edge.first == from and edge.second == exit.to)
        or (exit.direction == -1 and edge.second == from and edge.first == exit.to)
    }
  }

  claim every id in 0..edge_count {
    exits[edges[id].first].any(exit => exit.edge == id)
      and exits[edges[id].second].any(exit => exit.edge == id)
  }
}

expect edges.size == edge_count
expect exits[0].size == 2 and exits[1].size == 3 and exits[center].size == 4
