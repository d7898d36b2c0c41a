// Red takes the first ten squares of one list, and blue those of the other.
fn play_out(red: [Square], blue: [Square]) -> Game {
  var game = Game.new()
  for round in 0..10 {
    expect game.outcome() is none and game.turn() is :red and game.pegs_left(:red) == 10 - round
    game.play(red[round])
    expect game.outcome() is none and game.turn() is :blue and game.pegs_left(:blue) == 10 - round
    game.play(blue[round])
  }

  game
}

const top: List<Square> = [0, 1, 2, 3, 4, 5, 6, 7, 8, 13]
const bottom: List<Square> = [54, 55, 56, 57, 58, 59, 60, 61, 62, 49]
const middle: List<Square> = [27, 28, 29, 30, 31, 32, 33, 34, 35, 40]

test "whoever holds more squares wins, and neutral squares score for nobody" {
  game = play_out(middle, top)
  expect game.film.score(:red) == 36 and game.film.score(:blue) == 18
  expect game.film.neutral_count() == 9
  expect game.outcome() == :won(:red)
  expect play_out(top, middle).outcome() == :won(:blue)
}

test "equal holdings are a draw" { expect play_out(top, bottom).outcome() == :draw }

test "a peg can't be covered, and trying doesn't cost the turn" {
  var game = Game.new()
  game.play(5)
  before = game
  expect game.play(5) fails :occupied
  expect game == before
}

test "there's no eleventh peg" {
  var game = play_out(top, bottom)
  expect game.play(grid.center) fails :game_over
  expect game.pegs_left(:red) == 0 and game.pegs_left(:blue) == 0
}
