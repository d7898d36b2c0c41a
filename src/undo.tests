// Taking pegs back, in a game and through a match.
import ./computer_turn { pause_time }
import ./harness { Opponent, afresh, after_random_pegs, second_game_after }
import ./model { replay }
import ./samples { red_35_to_28, red_36_to_18 }

test "undo takes back one peg between friends, even the last, and skips refused ones" {
  var pair = afresh([:f, :space, :h, :space, :space, :u])
  pair.expect_shown(["+ Red 63", "Blue to play."])
  pair.press([:u, :u, :u])
  pair.expect_shown(["Neutral 63", "Red to play."])
  pair.play(red_36_to_18)
  pair.press([:u])
  pair.expect_shown(["Blue to play."])
}

test "undo takes back the computer's reply too, but not its opening" {
  var pair = afresh([:c, :one])
  pair.wait()
  opening = pair.terminal.game()
  pair.play([if opening.last_peg == 0 { 1 } else { 0 }])
  pair.terminal.advance(each(0s, pause_time))  // The reply may not have come yet.
  expect pair.terminal.game() != opening
  pair.terminal.send("uu")
  pair.terminal.advance(1m)
  expect pair.terminal.game() == opening
}

test "a finished game against the computer can be undone to its start, one turn at a time" {
  (opponent, first_turn) = each((Opponent.blue_computer, 0), (Opponent.red_computer, 1))
  var pair = after_random_pegs(opponent, 20, 1)
  for round in reverse 0..10 {
    pair.press([:u])
    pair.wait()
    expect pair.terminal.game().pegs_played == first_turn + 2 * round
  }

  pair.press([:u])
  expect pair.terminal.game().pegs_played == first_turn
}

test "a game against the computer can be finished again after an undo" {
  var pair = after_random_pegs(each(Opponent.blue_computer, Opponent.red_computer), 20, 1)
  pair.press([:u])
  expect pair.terminal.game().outcome() is none
  pair.press([:space])
  pair.wait()
  expect pair.terminal.game().outcome() is not none
}

test "a finished match can be undone to its start, one turn at a time" {
  (opponent, turns, first_turn) =
    each<(Opponent, Int, Int)>((:friend, 40, 0), (:blue_computer, 20, 0), (:red_computer, 20, 1))
  var pair = after_random_pegs(opponent, 20, 1, :second_game)
  for _ in 0..turns {
    pair.press([:u])
    pair.wait()
  }

  expect pair.terminal.sitting().contest.game_number() == 1
  expect pair.terminal.game().pegs_played == first_turn
}

test "undo returns to game 1, which counts as it's finished this time" {
  var pair = second_game_after(red_35_to_28)
  pair.press([:space, :u])
  pair.expect_shown(["game 2 of 2", "Neutral 63"])
  pair.press([:u, :n])
  expect pair.terminal.game() == replay(red_35_to_28[..19])
  pair.expect_shown(["game 1 of 2", "Blue (Player 2) to play."])
  pair.play([samples.square("c5")])
  pair.expect_shown(["Red won game 1, 34 squares to 29."])
  pair.press([:n])
  pair.play(red_35_to_28)
  pair.expect_shown(["Player 2 wins the match, 64 to 62!"])
}

test "the computer opens game 2 after n, and undo returns to game 1 before or after that peg" {
  var pair = afresh([:t, :two])
  pair.finish_game()
  first = pair.model.squares
  pair.terminal.advance(1h)
  expect pair.terminal.game() == replay(first)

  pair.press([:n])
  pair.terminal.advance(pause_time - 1ms)
  pair.expect_shown(["Neutral 63", "Red (medium computer) to play."])
  if each(false, true) {
    pair.terminal.advance(1ms)
    pair.expect_shown(["+ Red 63", "Blue (you) to play."])
  }

  pair.press([:u])
  pair.terminal.advance(1h)
  pair.expect_shown(["game 1 of 2", "Red (you) to play."])
  expect pair.terminal.game() == replay(first[..18])
}

test "a player who was Blue opens game 2, and undo gives back their last peg of game 1" {
  var pair = afresh([:c, :t, :one])
  pair.finish_game()
  first = pair.model.squares
  pair.press([:n])
  pair.terminal.advance(1h)
  pair.expect_shown(["game 2 of 2", "Neutral 63", "Red (you) to play."])
  pair.press([:u])
  pair.expect_shown(["game 1 of 2", "Blue (you) to play."])
  expect pair.terminal.game() == replay(first[..19])
}
