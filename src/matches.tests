// Playing a match at the keyboard: its totals, its second game and its result.
import random
import ./computer { choose }
import ./computer_turn { pause_time }
import ./harness { afresh, after_random_pegs, second_game_after }
import ./model { Key, replay }
import ./samples { mirrored_draw, red_35_to_28, red_41_to_15 }

test "the greater total wins a match, though each player won a game" {
  var pair = afresh([:t, :f])
  pair.play(red_35_to_28)
  pair.press([:space])
  pair.expect_shown(
    [
      "game 1 of 2",
      "Player 1 Red 35",
      "Player 2 Blue 28",
      "Red won game 1, 35 squares to 28.",
      "Press n to start game 2.",
    ],
    but_not: ["the match", "draw"],
  )

  pair.press([:n])
  pair.expect_shown(["Player 1 Blue 35", "Player 2 Red 28", "Red (Player 2) to play."])
  pair.play(red_41_to_15[..19])
  pair.move_to(samples.square("c5"))
  pair.expect_shown(["Player 1 Blue 49", "Player 2 Red 70", "Player 1 50", "Player 2 69"])
  pair.press([:space])
  pair.expect_shown(["game 2 of 2", "Player 2 wins the match, 69 to 50!"])
}

test "equal totals draw a match, and undo takes back its result" {
  var pair = second_game_after(red_35_to_28)
  pair.play(red_35_to_28)
  pair.press([:n])
  pair.expect_shown(["The match is a draw, 63 each."])
  pair.press([:u])
  expect pair.terminal.game() == replay(red_35_to_28[..19])
  pair.expect_shown(["game 2 of 2", "Blue (Player 1) to play."], but_not: ["draw", "wins"])
}

test "a drawn game is announced in a match" {
  var pair = second_game_after(red_35_to_28)
  pair.play(mirrored_draw)
  pair.expect_shown(["Game 2 was drawn, 18 squares each.", "Player 1 wins the match, 53 to 46!"])
}

test "a player who looks further ahead than the computer is told that they won the match" {
  var pair = afresh(each<List<Key>>([:t, :one], [:c, :t, :one])), rng = random.new(1)
  for _ in 0..40 {
    pair.press([:n])
    if pair.model.is_reply_due() {
      pair.wait()
    } else {
      pair.play([choose(pair.terminal.game(), :medium, edit rng)])
    }
  }

  pair.expect_shown(["You win the match"])
}

test "the computer opens game 2 even if n comes at the moment of its last peg in game 1" {
  var pair = after_random_pegs(:blue_computer, 19, 1, :first_game)
  pair.terminal.send("n", after: pause_time)
  pair.expect_shown(["game 2 of 2", "Neutral 63"])
  pair.terminal.advance(pause_time)
  pair.expect_shown(["+ Red 63", "Blue (you) to play."])
}
