// Swapping colors with the computer, by c on the board.
import ./computer_turn { pause_time }
import ./grid
import ./harness { Opponent, afresh, after_random_pegs, single_spaced }
import ./model { Key }

const swap_offer = "Press c to swap colors"

test "a swap to Blue lets the same computer open, and is still offered after its peg" {
  var pair = afresh([:two])
  pair.expect_shown(["Red (you) to play.", swap_offer])
  pair.press([:c])
  pair.expect_shown(["Neutral 63", "Red (medium computer) to play."])
  pair.wait()
  expect pair.terminal.game().pegs_played == 1
  pair.expect_shown(["+ Red 63", "Blue (you) to play.", swap_offer])
}

test "a swap to Red clears the opening peg and a refusal, and keeps the cursor and the preview" {
  var pair = afresh([:c, :three])
  pair.wait()
  opening = pair.model.squares[0]
  pair.play([opening])
  pair.press([:p])
  pair.expect_shown(["There's already a peg"])
  pair.press([:c])
  pair.expect_shown(
    [
      "+ Red 0{" ●".repeat(10)}",
      "~ Blue 0{" ■".repeat(10)}",
      "· Neutral 63",
      "Red (you) to play.",
      "Preview is on",
      "With a peg at {grid.square_name(opening)}:",
      "+ Red 63 +63",
    ],
    but_not: ["already", "…"],
  )

  screen = pair.terminal.text()
  expect single_spaced(screen).count("~ Blue 0") == 2  // in the scores and in the forecast
  pair.terminal.advance(1h)
  expect pair.terminal.text() == screen
  pair.expect_ignored(:u)
}

test "a swap keeps a match a match, and the computer's opening counts toward its own total" {
  var pair = afresh([:t, :one, :c])
  pair.expect_shown(["game 1 of 2", "You Blue 0", "Computer (easy) Red 0"])
  pair.wait()
  pair.expect_shown(["You Blue 0", "Computer (easy) Red 63"])
}

test "a swap leaves the menu's color as it is, and c in the menu doesn't swap" {
  var pair = afresh([:one, :c])
  pair.wait()
  opened = pair.terminal.game()
  pair.press([:m])
  pair.expect_shown(["Against the computer you're Red"])
  pair.press([:c, :c, :b])
  expect pair.terminal.game() == opened
  pair.expect_shown(["Blue (you) to play."])
  pair.press([:m, :one])
  pair.expect_shown(["Neutral 63", "Red (you) to play."])
}

test "after a swap in game 1, the player has the other color in game 2" {
  var pair = afresh([:t, :one, :c])
  pair.finish_game()
  pair.expect_shown(["game 1 of 2", "You Blue"])
  pair.press([:n])
  pair.expect_shown(["game 2 of 2", "Red (you) to play."])

  // Ten undos take back all of the player's pegs from game 1, so they can swap again.
  pair.press(List.filled(10, Key.u) + [:c])
  pair.expect_shown(["game 1 of 2", "Neutral 63", "Red (you) to play."])
}

test "c does nothing once the player has a peg, and swaps again when that's taken back" {
  var pair = afresh([:one, :space])
  for _ in 0..2 {
    pair.expect_shown([], but_not: [swap_offer])
    pair.expect_ignored(:c)
    pair.wait()
  }

  pair.press([:u])
  pair.expect_shown(["Neutral 63", swap_offer])
  pair.press([:c])
  pair.expect_shown(["Red (easy computer) to play."])
  pair.wait()
  pair.expect_shown(["+ Red 63", "Blue (you) to play."])
}

test "c does nothing in game 2, even before the player has a peg there" {
  opponent = each(Opponent.blue_computer, Opponent.red_computer)
  var pair = after_random_pegs(opponent, each(0, 1), 1, :second_game)
  before = pair.terminal.sitting()
  pair.press([:c])
  expect pair.terminal.sitting() == before
}

test "between friends, c isn't offered and does nothing" {
  var pair = afresh([:f])
  pair.expect_shown([], but_not: [swap_offer])
  pair.expect_ignored(:c)
  pair.press([:m, :t, :f, :c])
  pair.expect_shown(["Red (Player 1) to play."], but_not: [swap_offer])
}

test "a swap that makes the computer Red starts a whole pause, though an earlier one was running" {
  (opening, keys) =
    each<(List<Key>, List<Key>)>(([:one], [:c]), ([:c, :one], [:c, :c]), ([:one, :space], [:u, :c]))
  var pair = afresh(opening)
  pair.terminal.advance(pause_time - 1ms)
  pair.press(keys)
  pair.terminal.advance(pause_time - 1ms)
  pair.expect_shown(["Neutral 63", "Red (easy computer) to play."])
  pair.terminal.advance(1ms)
  pair.expect_shown(["+ Red 63", "Blue (you) to play."])
}

test "a second swap before the computer's pause ends calls off its opening" {
  var pair = afresh([:one, :c])
  pair.terminal.advance(each(0s, pause_time - 1ms))
  pair.press([:c])
  pair.terminal.advance(1h)
  pair.expect_shown(["Neutral 63", "Red (you) to play."])
}

test "a swap that comes at the moment of the computer's opening peg leaves the frame empty" {
  var pair = afresh([:c, :one])
  pair.terminal.send("c", after: pause_time)
  pair.terminal.advance(1h)
  pair.expect_shown(["Neutral 63", "Red (you) to play."])
}
