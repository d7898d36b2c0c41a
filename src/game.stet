// Turns, and who wins.
import ./film { Color, Film }
import ./grid { Square, square_count }

pub const pegs_each = 10

pub type Outcome = won(Color) | draw
pub type Refusal = occupied | game_over

pub type Game {
  pub readonly film: Film = Film.new(),
  pub readonly pegs_played: Size = 0,
  pub readonly last_peg: Square? = none,
}
  // Red starts, the players alternate, and neither gets more than ten pegs.
  claim @pegs_played <= 20
  claim @film.pegs.count(peg => peg == :red) == (@pegs_played + 1) / 2
  claim @film.pegs.count(peg => peg == :blue) == @pegs_played / 2
  // No method moves a peg, covers one or takes one away.
  claim every method { has_pegs_of(self, old self) }

// Each peg of the earlier game is still in its square.
pub spec fn has_pegs_of(game: Game, earlier: Game) -> Bool {
  every at in 0..square_count {
    earlier.film.pegs[at] is none or game.film.pegs[at] == earlier.film.pegs[at]
  }
}

// One peg is added in this square, for the player whose turn it was, and the others stay as they
// are.
pub spec fn is_move(before: Game, square: Square, after: Game) -> Bool {
  before.film.pegs[square] is none
    and after.film.pegs[..] == before.film.pegs.with_item_at(square, before.turn())
    and after.pegs_played == before.pegs_played + 1
    and after.last_peg == square
}

pub fn Game.new() -> Game {
  claim result.pegs_played == 0 and result.last_peg is none

  Game {}
}

pub fn Game.is_over(self) -> Bool { @pegs_played == 2 * pegs_each }

pub fn Game.turn(self) -> Color {
  claim (result is :red) == (@pegs_left(:red) == @pegs_left(:blue))

  if @pegs_played % 2 == 0 { :red } else { :blue }
}

pub fn Game.pegs_left(self, color: Color) -> Int {
  claim 0 <= result <= 10 and result + @film.pegs.count(peg => peg == color) == 10

  pegs_each - @film.pegs.count(peg => peg == color)
}

// Presses a peg for the player whose turn it is.
pub fn Game.play(edit self, square: Square) {
  claim succeeds == (old @pegs_played < 20 and (old @film.pegs)[square] is none)
  claim if fails { identical(self, old self) }
  claim if succeeds { is_move(old self, square, self) }

  if @is_over() { fail Refusal.game_over }
  if @film.pegs[square] is not none { fail Refusal.occupied }
  @film.press(square, @turn())
  @pegs_played += 1
  @last_peg = square
}

// Returns the game as it would be after this move, or none if the move would be refused.
pub fn Game.after(self, square: Square) -> Game? {
  claim (result is not none) == (@pegs_played < 20 and @film.pegs[square] is none)
  claim if result is some(next) { is_move(self, square, next) }

  var next = self
  next.play(square) catch _ { return none }
  next
}

// How many more squares this color holds than its rival.
pub fn Game.lead(self, color: Color) -> Int {
  claim result == @film.holders.sum(holder => if holder is none {
    0
  } else if holder == color {
    1
  } else {
    -1
  })

  @film.score(color) - @film.score(color.rival())
}

// Returns none until the last peg is in.
pub fn Game.outcome(self) -> Outcome? {
  claim (result is not none) == every color: Color { @film.pegs.count(peg => peg == color) == 10 }
  claim if result is some(outcome) {
    red = @film.holders.count(holder => holder == :red)
    blue = @film.holders.count(holder => holder == :blue)
    (outcome == :won(:red)) == (red > blue) and (outcome == :won(:blue)) == (blue > red)
  }

  if not @is_over() { return none }
  lead = @lead(:red)
  if lead > 0 { :won(:red) } else if lead < 0 { :won(:blue) } else { :draw }
}
