// A plain model of the interface, written from README.md and NOTES.md. It keeps a game as the list
// of squares that were played, so it shares nothing with the sitting's history.
import ./computer { Level }
import ./film { Color }
import ./game { Game }
import ./grid { Square }

// Every key that means something on either screen, apart from q, and one that means nothing.
pub table Key | typed: Str {
  left        | "\x1b[D"
  down        | "\x1b[B"
  up          | "\x1b[A"
  right       | "\x1b[C"
  h           | "h"
  j           | "j"
  k           | "k"
  l           | "l"
  space       | " "
  enter       | "\r"
  u           | "u"
  backspace   | "\x7f"
  p           | "p"
  m           | "m"
  escape      | "\x1b"
  b           | "b"
  c           | "c"
  one         | "1"
  two         | "2"
  three       | "3"
  f           | "f"
  x           | "x"
}

pub data Model {
  is_menu_open: Bool = true,
  chosen_color: Color = :red,
  has_game: Bool = false,
  computer: (Color, Level)? = none,
  squares: List<Square> = [],
  column: Int = 4,
  row: Int = 3,
  is_previewing: Bool = false,
}

pub fn replay(squares: [Square]) -> Game {
  var game = Game.new()
  for square in squares {
    game = game.after(square) else panic("the model played a refused move")
  }

  game
}

pub fn Model.cursor(self) -> Square { @row * 9 + @column }

// Pegs are numbered from 0, so red has the even ones.
fn Model.is_computers(self, peg: Int) -> Bool {
  @computer is some((color, _)) and (color is :red) == (peg % 2 == 0)
}

pub fn Model.is_reply_due(self) -> Bool {
  not @is_menu_open and @squares.size < 20 and @is_computers(@squares.size)
}

fn Model.can_press(self) -> Bool {
  @squares.size < 20 and not @is_computers(@squares.size) and not @squares.has(@cursor())
}

pub fn Model.press(edit self, key: Key) {
  if @is_menu_open { @press_in_menu(key) } else { @press_on_board(key) }
}

fn Model.press_in_menu(edit self, key: Key) {
  match key {
    :one => @start(:easy)
    :two => @start(:medium)
    :three => @start(:hard)
    :f => @start(none)
    :c => @chosen_color = if @chosen_color is :red { :blue } else { :red }
    :b | :escape => @is_menu_open = not @has_game
    else => {}
  }
}

fn Model.start(edit self, level: Level?) {
  color: Color = if @chosen_color is :red { :blue } else { :red }
  computer = level.map(chosen => (color, chosen))
  self = Model { is_menu_open: false, chosen_color: @chosen_color, has_game: true, computer }
}

fn Model.press_on_board(edit self, key: Key) {
  match key {
    :left | :h => @column = max(@column - 1, 0)
    :down | :j => @row = min(@row + 1, 6)
    :up | :k => @row = max(@row - 1, 0)
    :right | :l => @column = min(@column + 1, 8)
    :space | :enter => if @can_press() {
      @squares.push(@cursor())
      @is_previewing = false
    }
    :u | :backspace => @undo()
    :p => @is_previewing = not @is_previewing
    :m | :escape => @is_menu_open = true
    else => {}
  }
}

fn Model.undo(edit self) {
  for peg in reverse 0..@squares.size {
    if not @is_computers(peg) {
      @squares.truncate(peg)
      return
    }
  }
}
