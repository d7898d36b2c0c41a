// Turns, and who wins.
import ./film { Color, Film }
import ./grid { Square }

pub const pegs_each = 10

pub type Outcome = won(Color) | draw
pub type Refusal = occupied | game_over

pub type Game {
  pub readonly film: Film = Film.new(),
  pub readonly pegs_played: Size = 0,
  pub readonly last_peg: Square? = none,
}
  // Red starts, the players alternate, and neither gets more than ten pegs.
  claim @pegs_played <= 20
  claim @film.pegs.count(peg => peg == :red) == (@pegs_played + 1) / 2
  claim @film.pegs.count(peg => peg == :blue) == @pegs_played / 2

pub fn Game.new() -> Game { Game {} }

pub fn Game.is_over(self) -> Bool { @pegs_played == 2 * pegs_each }

pub fn Game.turn(self) -> Color {
  if @pegs_played % 2 == 0 { :red } else { :blue }
}

pub fn Game.pegs_left(self, color: Color) -> Int {
  pegs_each - @film.pegs.count(peg => peg == color)
}

// Presses a peg for the player whose turn it is.
pub fn Game.play(edit self, square: Square) {
  claim succeeds == (old @pegs_played < 20 and (old @film.pegs)[square] is none)
  claim if fails { identical(self, old self) }

  // One peg is added, where the player asked, and the others stay as they are.
  claim if succeeds {
    @pegs_played == old @pegs_played + 1
      and @film.pegs[..] == (old @film.pegs).with_item_at(square, (old self).turn())
  }

  if @is_over() { fail Refusal.game_over }
  if @film.pegs[square] is not none { fail Refusal.occupied }
  @film.press(square, @turn())
  @pegs_played += 1
  @last_peg = square
}

// Returns the game as it would be after this move, or none if the move would be refused.
pub fn Game.after(self, square: Square) -> Game? {
  var next = self
  next.play(square) catch _ { return none }
  next
}

// How many more squares this color holds than its rival.
pub fn Game.lead(self, color: Color) -> Int { @film.score(color) - @film.score(color.rival()) }

// Returns none until the last peg is in.
pub fn Game.outcome(self) -> Outcome? {
  claim (result is not none) == every color: Color { @film.pegs.count(peg => peg == color) == 10 }
  claim if result is some(outcome) {
    red = @film.holders.count(holder => holder == :red)
    blue = @film.holders.count(holder => holder == :blue)
    (outcome == :won(:red)) == (red > blue) and (outcome == :won(:blue)) == (blue > red)
  }

  if not @is_over() { return none }
  lead = @lead(:red)
  if lead > 0 { :won(:red) } else if lead < 0 { :won(:blue) } else { :draw }
}
