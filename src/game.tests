import ./samples { blue_36_to_18, facing_draw, red_36_to_18 }

fn play_out(squares: [Square]) -> Game {
  var game = Game.new()
  for round in 0..10 {
    expect game.outcome() is none and game.turn() is :red and game.pegs_left(:red) == 10 - round
    game.play(squares[2 * round])
    expect game.outcome() is none and game.turn() is :blue and game.pegs_left(:blue) == 10 - round
    game.play(squares[2 * round + 1])
  }

  game
}

test "whoever holds more squares wins, and neutral squares score for nobody" {
  game = play_out(red_36_to_18)
  expect game.film.score(:red) == 36 and game.film.score(:blue) == 18
  expect game.film.neutral_count() == 9
  expect game.outcome() == :won(:red)
  expect play_out(blue_36_to_18).outcome() == :won(:blue)
}

test "equal holdings are a draw" { expect play_out(facing_draw).outcome() == :draw }

test "a peg can't be covered, and trying doesn't cost the turn" {
  var game = Game.new()
  game.play(5)
  before = game
  expect game.play(5) fails :occupied
  expect game == before
}

test "there's no eleventh peg" {
  var game = play_out(facing_draw)
  expect game.play(grid.center) fails :game_over
  expect game.pegs_left(:red) == 0 and game.pegs_left(:blue) == 0
}
