// The state of the interface, and what the player can do to it.
import ./game { Game, Refusal }
import ./grid { Square }

pub type App {
  pub readonly game: Game = Game.new(),
  pub readonly cursor: Square = grid.center,
  // Why the last peg wasn't accepted, until the player does something else.
  pub readonly refusal: Refusal? = none,
}

pub fn App.new() -> App { App {} }

// The cursor stops at the walls.
pub fn App.move_cursor(edit self, right: Int, down: Int) {
  @refusal = none
  target = grid.square_at(grid.column_of(@cursor) + right, grid.row_of(@cursor) + down)
  if target is some(square) { @cursor = square }
}

pub fn App.press_peg(edit self) {
  @refusal = none
  @game.play(@cursor) catch refusal { @refusal = refusal }
}
