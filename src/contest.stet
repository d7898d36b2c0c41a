// A single game, or a match of two with the colors swapped: who has each color, and who wins.
import ./film { Color }
import ./game { Game, has_pegs_of, is_move }
import ./grid { Square }

// Player 1 is Red in the first game.
pub table Player | number: Int {
  one            | 1
  two            | 2
}

pub table Player.rival(self) -> Player {
  :one => :two
  :two => :one
}

pub type MatchResult = won(Player) | draw

pub type Contest {
  pub readonly is_match: Bool,
  // The game on the board.
  pub readonly game: Game = Game.new(),
  // Game 1 as it ended. This is none until game 2 starts.
  first_game: Game? = none,
}
  // Only a match has a game 2, and only after all of game 1.
  claim if @first_game is some(first) { @is_match and first.pegs_played == 20 }
  claim every method { continues(self, old self) }

// Each peg of the earlier contest is still in its square, in the game that it was pressed in.
pub spec fn continues(contest: Contest, earlier: Contest) -> Bool {
  contest.is_match == earlier.is_match and match (earlier.first_game, contest.first_game) {
    (none, some(first)) => has_pegs_of(first, earlier.game)
    else => contest.first_game == earlier.first_game and has_pegs_of(contest.game, earlier.game)
  }
}

// The game on the board gets this one move, and nothing else changes.
pub spec fn adds_peg(before: Contest, square: Square, after: Contest) -> Bool {
  is_move(before.game, square, after.game)
    and after.is_match == before.is_match
    and after.first_game == before.first_game
}

// The game that was on the board is kept as game 1, and the frame is empty.
pub spec fn opens_second_game(before: Contest, after: Contest) -> Bool {
  after.first_game == before.game and after.game.pegs_played == 0 and after.game.last_peg is none
}

spec fn squares_of(game: Game, color: Color) -> Int {
  game.film.holders.count(holder => holder == color)
}

pub fn Contest.new(is_match: Bool) -> Contest {
  claim result.is_match == is_match and result.game_number() == 1 and result.game.pegs_played == 0

  Contest { is_match }
}

pub fn Contest.game_number(self) -> Int {
  if @first_game is none { 1 } else { 2 }
}

// Returns the player's color in the game on the board.
pub fn Contest.color_of(self, player: Player) -> Color {
  // Each player is Red in one game, and Blue in the other.
  claim (result is :red) == (player.number == @game_number())

  first_color: Color = if player is :one { :red } else { :blue }
  if @first_game is none { first_color } else { first_color.rival() }
}

pub fn Contest.player_with(self, color: Color) -> Player {
  claim every player: Player { (result == player) == (@color_of(player) == color) }

  if @color_of(:one) == color { :one } else { :two }
}

// Presses a peg for the player whose turn it is.
pub fn Contest.play(edit self, square: Square) {
  claim if succeeds { adds_peg(old self, square, self) } else { identical(self, old self) }

  @game.play(square)
}

// Returns the contest as it would be after this move, or none if the move would be refused.
pub fn Contest.after(self, square: Square) -> Contest? {
  claim (result is not none) == (@game.pegs_played < 20 and @game.film.pegs[square] is none)
  claim if result is some(next) { adds_peg(self, square, next) }

  var next = self
  next.play(square) catch _ { return none }
  next
}

pub fn Contest.is_between_games(self) -> Bool {
  claim result == (@is_match and @game_number() == 1 and @game.pegs_played == 20)

  @is_match and @first_game is none and @game.is_over()
}

pub fn Contest.start_second_game(edit self) {
  proved require @is_between_games()
  claim opens_second_game(old self, self)
  claim every player: Player { @color_of(player) != (old self).color_of(player) }

  @first_game = replace(edit @game, Game.new())
}

// The squares that this player holds now, and in game 2 also those that they ended game 1 with.
pub fn Contest.total(self, player: Player) -> Int {
  claim result == match (player, @first_game) {
    (:one, none) => squares_of(@game, :red)
    (:two, none) => squares_of(@game, :blue)
    (:one, some(first)) => squares_of(first, :red) + squares_of(@game, :blue)
    (:two, some(first)) => squares_of(first, :blue) + squares_of(@game, :red)
  }

  color = @color_of(player)
  held_now = @game.film.score(color)
  first = @first_game else return held_now
  first.film.score(color.rival()) + held_now
}

// Returns none until game 2's last peg is in, and so always for a single game.
pub fn Contest.match_result(self) -> MatchResult? {
  claim (result is not none) == (@game_number() == 2 and @game.pegs_played == 20)
  claim if result is some(ending) {
    every player: Player {
      (ending == :won(player)) == (@total(player) > @total(player.rival()))
    }
  }

  if @first_game is none or not @game.is_over() { return none }
  lead = @total(:one) - @total(:two)
  if lead > 0 { :won(:one) } else if lead < 0 { :won(:two) } else { :draw }
}

// Neither player gains by the color that they start with: if both games end alike, it's a draw.
pub proof fn match_favors_neither_player(contest: Contest) {
  claim if contest.first_game == contest.game { contest.match_result() == :draw }
}
