// The state of the interface, and what the player can do to it.
import random
import ./computer { Level }
import ./film { Color }
import ./game { Game, Refusal }
import ./grid { Square }

// The computer's part in a game.
pub data Seat { color: Color, level: Level }

// A game, and who's playing it.
pub type Sitting {
  pub readonly game: Game = Game.new(),
  // This is none when two people play.
  pub readonly computer: Seat?,
  pub readonly cursor: Square = grid.center,
  // Why the last peg wasn't accepted, until something else happens.
  pub readonly refusal: Refusal? = none,
  // Whether the board shows what a peg at the cursor would do.
  pub is_previewing: Bool = false,
  // The squares that the last peg won or lost, until the view has finished flashing them.
  pub swung: List<Square> = [],
  // The game as it was before each peg that a person pressed.
  earlier: List<Game> = [],
}

pub type App {
  // The menu leaves a game as it is until another is started.
  pub sitting: Sitting? = none,
  pub is_menu_open: Bool = true,
  // The player's color in the next game against the computer.
  pub chosen_color: Color = :red,
  rng: random.Rng,
}

pub fn App.new(seed: u64) -> App { App { rng: random.new(seed) } }

// Starts a game against the computer, or between two people if there's no level.
pub fn App.start(edit self, level: Level?) {
  seat = level.map(chosen => Seat { color: @chosen_color.rival(), level: chosen })
  @sitting = Sitting { computer: seat }
  @is_menu_open = false
}

// Does nothing unless it's the computer's turn.
pub fn App.play_for_computer(edit self) {
  edit sitting = @sitting else return
  level = sitting.computer_to_play() else return
  square = computer.choose(sitting.game, level, edit @rng)
  sitting.play(square) catch refusal { panic("the computer's move was refused: {refusal}") }
}

// Returns the computer's level if it's the computer's turn.
pub fn Sitting.computer_to_play(self) -> Level? {
  seat = try @computer
  if not @game.is_over() and @game.turn() == seat.color { seat.level } else { none }
}

// The cursor stops at the walls.
pub fn Sitting.move_cursor(edit self, right: Int, down: Int) {
  @refusal = none
  target = grid.square_at(grid.column_of(@cursor) + right, grid.row_of(@cursor) + down)
  if target is some(square) { @cursor = square }
}

// Returns the game as it would be with a peg at the cursor, or none if none can be pressed there
// now.
pub fn Sitting.prospect(self) -> Game? {
  if @computer_to_play() is none { @game.after(@cursor) } else { none }
}

// Does nothing while it's the computer's turn.
pub fn Sitting.press_peg(edit self) {
  if @computer_to_play() is not none { return }
  @refusal = none
  before = @game
  @play(@cursor) catch refusal {
    @refusal = refusal
    return
  }

  @earlier.push(before)
  @is_previewing = false
}

fn Sitting.play(edit self, square: Square) {
  before = @game.film.holders
  @game.play(square)
  @swung.clear()
  for at, holder in @game.film.holders {
    if holder != before[at] { @swung.push(at) }
  }
}

// Takes back the last peg that a person pressed, along with any reply of the computer's.
pub fn Sitting.undo(edit self) {
  @refusal = none
  @swung.clear()
  if @earlier.pop() is some(before) { @game = before }
}
