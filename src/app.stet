// The state of the interface, and what the player can do to it.
import ./grid { Square }

pub type App { pub readonly cursor: Square = grid.center }

pub fn App.new() -> App { App {} }

// The cursor stops at the walls.
pub fn App.move_cursor(edit self, right: Int, down: Int) {
  target = grid.square_at(grid.column_of(@cursor) + right, grid.row_of(@cursor) + down)
  if target is some(square) { @cursor = square }
}
