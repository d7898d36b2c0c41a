// A plain model of the interface, written from README.md and NOTES.md. It keeps a game as the list
// of squares that were played, so it shares nothing with the sitting's history.
import ./computer { Level }
import ./film { Color, Film }
import ./game { Game, Refusal }
import ./grid { Square }

// Every key that means something on some screen, and one that means nothing.
pub table Key | typed: Str {
  left        | "\x1b[D"
  down        | "\x1b[B"
  up          | "\x1b[A"
  right       | "\x1b[C"
  h           | "h"
  j           | "j"
  k           | "k"
  l           | "l"
  space       | " "
  enter       | "\r"
  u           | "u"
  backspace   | "\x7f"
  p           | "p"
  m           | "m"
  escape      | "\x1b"
  b           | "b"
  c           | "c"
  t           | "t"
  n           | "n"
  one         | "1"
  two         | "2"
  three       | "3"
  f           | "f"
  q           | "q"
  y           | "y"
  x           | "x"
}

pub data Model {
  is_menu_open: Bool = true,
  // The key that's waiting for the question's answer.
  asked_about: Key? = none,
  has_quit: Bool = false,
  chosen_color: Color = :red,
  is_match_chosen: Bool = false,
  has_game: Bool = false,
  is_match: Bool = false,
  // In game 2, the squares that were played in game 1.
  first_squares: List<Square>? = none,
  computer: (Color, Level)? = none,
  squares: List<Square> = [],
  column: Int = 4,
  row: Int = 3,
  is_previewing: Bool = false,
  is_flashing: Bool = false,
  // Whether the computer's peg has only just appeared.
  is_reply_new: Bool = false,
  refusal: Refusal? = none,
}

pub fn replay(squares: [Square]) -> Game {
  var game = Game.new()
  for square in squares {
    game = game.after(square) else panic("the model played a refused move")
  }

  game
}

pub fn Model.cursor(self) -> Square { @row * 9 + @column }

// Pegs are numbered from 0, so red has the even ones.
fn Model.is_computers(self, peg: Int) -> Bool {
  @computer is some((color, _)) and (color is :red) == (peg % 2 == 0)
}

pub fn Model.is_on_board(self) -> Bool { not @is_menu_open and @asked_about is none }

pub fn Model.is_reply_due(self) -> Bool {
  @is_on_board() and @squares.size < 20 and @is_computers(@squares.size)
}

fn Model.can_press(self) -> Bool {
  @squares.size < 20 and not @is_computers(@squares.size) and not @squares.has(@cursor())
}

fn Model.has_own_peg(self) -> Bool {
  List.filled_by(@squares.size, peg => @is_computers(peg)).has(false)
}

// In game 2, a swap would give the person the color that they had in game 1.
fn Model.can_swap(self) -> Bool {
  @computer is not none and not @has_own_peg() and @first_squares is none
}

fn Model.is_under_way(self) -> Bool {
  if @first_squares is not none { return @squares.size < 20 }
  @has_own_peg() and (@is_match or @squares.size < 20)
}

pub fn Model.press(edit self, key: Key) {
  is_leaving = key is :q or (@is_menu_open and key is :one | :two | :three | :f)
  if @asked_about is some(asked) {
    if key is :y | :n | :escape { @asked_about = none }
    if key is :y { @obey(asked) }
  } else if is_leaving and @is_under_way() {
    @asked_about = key
  } else {
    @obey(key)
  }
}

fn Model.obey(edit self, key: Key) {
  if key is :q {
    @has_quit = true
  } else if @is_menu_open {
    @press_in_menu(key)
  } else {
    @press_on_board(key)
  }
}

fn Model.press_in_menu(edit self, key: Key) {
  match key {
    :one => @start(:easy)
    :two => @start(:medium)
    :three => @start(:hard)
    :f => @start(none)
    :c => @chosen_color = if @chosen_color is :red { :blue } else { :red }
    :t => @is_match_chosen = not @is_match_chosen
    :b | :escape => @is_menu_open = not @has_game
    else => {}
  }
}

fn Model.start(edit self, level: Level?) {
  color: Color = if @chosen_color is :red { :blue } else { :red }
  computer = level.map(chosen => (color, chosen))
  self = Model {
    is_menu_open: false,
    chosen_color: @chosen_color,
    is_match_chosen: @is_match_chosen,
    has_game: true,
    is_match: @is_match_chosen,
    computer,
    is_reply_new: @is_reply_new,
  }
}

fn Model.press_on_board(edit self, key: Key) {
  if key is :space | :enter and @is_reply_new and @computer is not none { return }

  // A refusal is shown until the cursor or a peg is next touched.
  if key is not :p | :m | :escape | :b | :c | :t | :n | :one | :two | :three | :f | :y | :x {
    @refusal = none
  }

  match key {
    :left | :h => @column = max(@column - 1, 0)
    :down | :j => @row = min(@row + 1, 6)
    :up | :k => @row = max(@row - 1, 0)
    :right | :l => @column = min(@column + 1, 8)
    :space | :enter => if @can_press() {
      @add_peg(@cursor())
      @is_previewing = false
    } else if not @is_reply_due() {
      @refusal = if @squares.size == 20 { :game_over } else { :occupied }
    }
    :u | :backspace => @undo()
    :c => if @can_swap() {
      (@squares, @is_flashing, @refusal) = ([], false, none)
      @swap_colors()
    }
    :n => if @is_match and @first_squares is none and @squares.size == 20 {
      (@first_squares, @squares) = (@squares, [])
      (@column, @row) = (4, 3)
      (@is_previewing, @is_flashing, @refusal) = (false, false, none)
      @swap_colors()
    }
    :p => @is_previewing = not @is_previewing
    :m | :escape => @is_menu_open = true
    else => {}
  }
}

fn Model.swap_colors(edit self) {
  (color, level) = @computer else return
  @computer = (if color is :red { Color.blue } else { Color.red }, level)
}

pub fn Model.add_peg(edit self, square: Square) {
  @squares.push(square)
  @is_flashing = true
}

fn Model.undo(edit self) {
  @is_flashing = false
  for peg in reverse 0..@squares.size {
    if not @is_computers(peg) {
      @squares.truncate(peg)
      return
    }
  }

  // No person has a peg on the board, so their last one was in game 1, if this is game 2.
  @squares = @first_squares.take() else return
  @swap_colors()
  @undo()
}

// The forecast and the preview have to show what pressing the peg gives, so they're found that way.
fn Model.film_after_pressing(self) -> Film? {
  var pressed = Model { ..self, is_reply_new: false }
  pressed.press(:space)
  if pressed.squares == @squares { none } else { replay(pressed.squares).film }
}

pub fn Model.shown_film(self) -> Film {
  if @is_previewing and @film_after_pressing() is some(next) { next } else { replay(@squares).film }
}

pub fn Model.shown_cursor(self) -> Square? {
  if @squares.size < 20 { @cursor() } else { none }
}

// The squares that the last peg made change hands flash until a pause on the board, or an undo.
pub fn Model.flashing(self) -> List<Square> {
  if not @is_flashing { return [] }
  before = replay(@squares[..@squares.size - 1]).film.holders
  now = replay(@squares).film.holders
  List.filled_by(63, square => Square(square)).filter(square => before[square] != now[square])
}

fn held(film: Film, color: Color) -> Int { film.holders.count(holder => holder == color) }

// Measures the film by its edges, with the neutral squares on blue's side.
fn measured_length(film: Film) -> Int {
  is_red = film.holders.map(holder => holder == :red)
  var length = 0
  for square in 0..63 {
    if square % 9 < 8 and is_red[square] != is_red[square + 1] { length += 1 }
    if square < 54 and is_red[square] != is_red[square + 9] { length += 1 }
  }

  length
}

// Returns every word of the menu below the rules, in order.
pub fn Model.menu_choices(self) -> Text {
  (chosen, role) = match (@is_match_chosen, @chosen_color) {
    (false, :red) => ("a single game", "Red, and go first")
    (false, :blue) => ("a single game", "Blue, and have the last peg")
    (true, :red) => ("a match of two games", "Red in game 1")
    (true, :blue) => ("a match of two games", "Blue in game 1")
  }

  var lines: List<Text> = [
    "1 Play the computer: easy",
    "2 Play the computer: medium",
    "3 Play the computer: hard",
    "f Play a friend at this keyboard",
    "t Change the type of play. You've chosen {chosen}",
    "c Change color. Against the computer you're {role}",
  ]

  if @has_game { lines.push("b Back to the game") }
  lines.push("q Quit")
  lines.join(" ")
}

// Returns every word of the question, in order.
pub fn Model.question(self) -> Text {
  lost = if @is_match { "This match will be lost." } else { "This game will be lost." }
  action = if @asked_about == :q { "quit" } else { "start another" }
  "{lost} Do you want to {action}? y Yes, {action} n No, keep it (or Esc)"
}

// Returns every word below the board, in order.
pub fn Model.footer(self) -> Text {
  keys = "arrows move space peg p preview u undo m menu and rules q quit"
  if @can_swap() { "Press c to swap colors with the computer. {keys}" } else { keys }
}

// Returns every word beside the board, in order. How they're spaced and wrapped doesn't matter.
pub fn Model.panel(self) -> Text {
  film = replay(@squares).film
  (red, blue, length) = (held(film, :red), held(film, :blue), measured_length(film))
  place = "{Char(u8('a' + @column))}{@row + 1}"
  var lines: List<Text> = [
    if @is_match { @match_table(film) } else { "" },
    "Squares Pegs left",
    "+ Red {red} {"● ".repeat(10 - (@squares.size + 1) / 2)}",
    "~ Blue {blue} {"■ ".repeat(10 - @squares.size / 2)}",
    "· Neutral {63 - red - blue}",
    "The film is {length} edges long.",
    @status(red, blue),
  ]

  if @refusal == :occupied { lines.push("There's already a peg at {place}.") }
  if @refusal == :game_over { lines.push("All the pegs are in.") }
  if @is_previewing { lines.push("Preview is on: p turns it off") }
  if @film_after_pressing() is some(next) {
    is_second_game = @first_squares is not none
    lines.push("With a peg at {place}:")
    if is_second_game { lines.push("Total") }
    lines.push("+ Red {with_change(red, held(next, :red))}")
    if is_second_game { lines.push("{@owner(:red)} {@total(:red, next)}") }
    lines.push("~ Blue {with_change(blue, held(next, :blue))}")
    if is_second_game { lines.push("{@owner(:blue)} {@total(:blue, next)}") }
  }

  lines.join(" ")
}

// Whoever was Red in game 1 comes first.
fn Model.match_table(self, film: Film) -> Text {
  var rows = Color.all.map(color => {
    aside = if @computer is some((seated, level)) and seated == color {
      "({level.name})"
    } else {
      ""
    }

    "{@owner(color)} {aside} {if color is :red { "Red" } else { "Blue" }} {@total(color, film)}"
  })

  if @first_squares is not none { rows.reverse() }
  "Match, game {if @first_squares is none { 1 } else { 2 }} of 2 Color Total {rows.join(" ")}"
}

fn with_change(now: Int, next: Int) -> Text {
  if next > now { return "{next} +{next - now}" }
  if next < now { return "{next} -{now - next}" }
  "{next}"
}

fn Model.status(self, red: Int, blue: Int) -> Text {
  if @squares.size < 20 {
    return "{@player(if @squares.size % 2 == 0 { :red } else { :blue })} to play."
  }

  if @is_match { return @match_status(red, blue) }
  if red == blue {
    return "It's a draw, {red} squares each. Press m for a new game."
  }

  winner = @player(if red > blue { :red } else { :blue })
  "{winner} wins, {max(red, blue)} squares to {min(red, blue)}! Press m for a new game."
}

fn Model.match_status(self, red: Int, blue: Int) -> Text {
  number = if @first_squares is none { 1 } else { 2 }
  tally = if red > blue {
    "Red won game {number}, {red} squares to {blue}."
  } else if blue > red {
    "Blue won game {number}, {blue} squares to {red}."
  } else {
    "Game {number} was drawn, {red} squares each."
  }

  if number == 1 { return "{tally} Press n to start game 2." }
  "{tally} {@match_result()} Press m for a new game or match."
}

fn Model.match_result(self) -> Text {
  film = replay(@squares).film
  (red, blue) = (@total(:red, film), @total(:blue, film))
  if red == blue { return "The match is a draw, {red} each." }
  color: Color = if red > blue { :red } else { :blue }
  rest = "the match, {max(red, blue)} to {min(red, blue)}!"
  (seated, level) = @computer else return "{@owner(color)} wins {rest}"
  if seated == color { "The {level.name} computer wins {rest}" } else { "You win {rest}" }
}

// The total of whoever has this color now, with this film on the board.
fn Model.total(self, color: Color, film: Film) -> Int {
  first = @first_squares else return held(film, color)
  held(film, color) + held(replay(first).film, if color is :red { :blue } else { :red })
}

fn Model.owner(self, color: Color) -> Text {
  if @computer is some((seated, _)) {
    return if seated == color { "Computer" } else { "You" }
  }

  if (color is :red) == (@first_squares is none) { "Player 1" } else { "Player 2" }
}

fn Model.player(self, color: Color) -> Text {
  name = if color is :red { "Red" } else { "Blue" }
  if @is_match and @computer is none { return "{name} ({@owner(color)})" }
  (seated, level) = @computer else return name
  if seated == color { "{name} ({level.name} computer)" } else { "{name} (you)" }
}
