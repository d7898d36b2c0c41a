import ./samples { blue_53_to_10, red_35_to_28, red_41_to_15 }

fn Contest.totals(self) -> (Int, Int) { (@total(:one), @total(:two)) }

fn Contest.play_all(edit self, squares: [Square]) {
  for square in squares {
    expect @match_result() is none and not @is_between_games()
    @play(square)
  }
}

fn match_of(first: [Square], second: [Square]) -> Contest {
  var contest = Contest.new(is_match: true)
  contest.play_all(first)
  expect contest.is_between_games() and contest.match_result() is none
  contest.start_second_game()
  contest.play_all(second)
  contest
}

test "the players swap colors for game 2, and keep their own squares" {
  var contest = Contest.new(is_match: true)
  contest.play_all(red_35_to_28)
  expect contest.player_with(:red) is :one and contest.totals() == (35, 28)
  expect contest.play(grid.center) fails :game_over
  contest.start_second_game()
  expect contest.game == Game.new()
  expect contest.player_with(:red) is :two and contest.totals() == (35, 28)
}

test "the greater total wins, and neutral squares count for nobody in either game" {
  expect match_of(red_35_to_28, red_41_to_15).totals() == (50, 69)
  expect match_of(red_35_to_28, red_41_to_15).match_result() == :won(:two)
  expect match_of(red_41_to_15, blue_53_to_10).totals() == (94, 25)
  expect match_of(red_41_to_15, blue_53_to_10).match_result() == :won(:one)
}

test "equal totals are a draw, and there's no game 3" {
  contest = match_of(red_35_to_28, red_35_to_28)
  expect contest.match_result() == :draw and not contest.is_between_games()
}

test "a single game has no game 2, and no match's result" {
  var contest = Contest.new(is_match: false)
  contest.play_all(red_35_to_28)
  expect not contest.is_between_games() and contest.match_result() is none
}
