import random
import ./computer { choose }
import ./computer_turn { pause_time }
import ./grid { Square }
import ./harness { Opponent, Stage, afresh, after_random_pegs, second_game_after, single_spaced }
import ./model { Key, replay }
import ./samples { mirrored_draw, red_35_to_28, red_36_to_18, red_41_to_15 }

test "undo takes back one peg between friends, even the last, and skips refused ones" {
  var pair = afresh([:f, :space, :h, :space, :space, :u])
  pair.expect_shown(["+ Red 63", "Blue to play."])
  pair.press([:u, :u, :u])
  pair.expect_shown(["Neutral 63", "Red to play."])
  pair.play(red_36_to_18)
  pair.press([:u])
  pair.expect_shown(["Blue to play."])
}

test "undo takes back the computer's reply too, but not its opening" {
  var pair = afresh([:c, :one])
  pair.wait()
  opening = pair.terminal.game()
  pair.play([if opening.last_peg == 0 { 1 } else { 0 }])
  pair.terminal.advance(each(0s, pause_time))  // The reply may not have come yet.
  expect pair.terminal.game() != opening
  pair.terminal.send("uu")
  pair.terminal.advance(1m)
  expect pair.terminal.game() == opening
}

// Pegs, undos, swaps and n have steps of their own, since single keys would seldom get far into a
// game.
type Step =
  | key(Key)
  | right_after_escape(Key)
  | peg_at(Square)
  | undo
  | swap
  | next_game
  | wait(Bool)

type Steps = List<Step> where it.size <= 40
type PegCount = Int where 0 <= it <= 20

test "any keys and pauses, from any stage of a game or match, do what the model says" (
  opponent: Opponent,
  stage: Stage,
  pegs: PegCount,
  seed: u64,
  steps: Steps,
) {
  set_time_limit(120s)
  var pair = after_random_pegs(opponent, pegs, seed, stage)
  for step in steps {
    if pair.model.has_quit { return }
    match step {
      :key(key) => pair.press([key])
      :right_after_escape(key) => pair.press_right_after_escape(key)
      :peg_at(square) => {
        pair.move_to(square)
        pair.press([:space])
      }
      :undo => pair.press([:u])
      :swap => pair.press([:c])
      :next_game => pair.press([:n])
      :wait(is_hasty) => pair.wait(is_hasty)
    }
  }
}

test "each key does what the model says, on either player's turn and on every screen" {
  var start = after_random_pegs(each(Opponent.all), each(2, 3), 1)
  start.press(each<List<Key>>([], [:l], [:l, :p], [:m], [:l, :p, :q], [:m, :q], [:m, :t, :two]))
  start.try_each_key()
}

test "each key does what the model says as either game of a match ends, and as game 2 begins" {
  set_time_limit(120s)
  (stage, pegs) =
    each<(Stage, Int)>((:first_game, 20), (:second_game, 0), (:second_game, 1), (:second_game, 20))
  var start = after_random_pegs(each(Opponent.all), pegs, 1, stage)
  start.press([:p])
  if pegs == 20 { start.press([:space]) }
  start.try_each_key()
}

test "a finished game against the computer can be undone to its start, one turn at a time" {
  (opponent, first_turn) = each((Opponent.blue_computer, 0), (Opponent.red_computer, 1))
  var pair = after_random_pegs(opponent, 20, 1)
  for round in reverse 0..10 {
    pair.press([:u])
    pair.wait()
    expect pair.terminal.game().pegs_played == first_turn + 2 * round
  }

  pair.press([:u])
  expect pair.terminal.game().pegs_played == first_turn
}

test "a finished match can be undone to its start, one turn at a time" {
  (opponent, turns, first_turn) =
    each<(Opponent, Int, Int)>((:friend, 40, 0), (:blue_computer, 20, 0), (:red_computer, 20, 1))
  var pair = after_random_pegs(opponent, 20, 1, :second_game)
  for _ in 0..turns {
    pair.press([:u])
    pair.wait()
  }

  expect pair.terminal.sitting().contest.game_number() == 1
  expect pair.terminal.game().pegs_played == first_turn
}

test "a game against the computer can be finished again after an undo" {
  var pair = after_random_pegs(each(Opponent.blue_computer, Opponent.red_computer), 20, 1)
  pair.press([:u])
  expect pair.terminal.game().outcome() is none
  pair.press([:space])
  pair.wait()
  expect pair.terminal.game().outcome() is not none
}

test "the greater total wins a match, though each player won a game" {
  var pair = afresh([:t, :f])
  pair.play(red_35_to_28)
  pair.press([:space])
  pair.expect_shown(
    [
      "game 1 of 2",
      "Player 1 Red 35",
      "Player 2 Blue 28",
      "Red won game 1, 35 squares to 28.",
      "Press n to start game 2.",
    ],
    but_not: ["the match", "draw"],
  )

  pair.press([:n])
  pair.expect_shown(["Player 1 Blue 35", "Player 2 Red 28", "Red (Player 2) to play."])
  pair.play(red_41_to_15[..19])
  pair.move_to(samples.square("c5"))
  pair.expect_shown(["Player 1 Blue 49", "Player 2 Red 70", "Player 1 50", "Player 2 69"])
  pair.press([:space])
  pair.expect_shown(["game 2 of 2", "Player 2 wins the match, 69 to 50!"])
}

test "equal totals draw a match, and undo takes back its result" {
  var pair = second_game_after(red_35_to_28)
  pair.play(red_35_to_28)
  pair.press([:n])
  pair.expect_shown(["The match is a draw, 63 each."])
  pair.press([:u])
  expect pair.terminal.game() == replay(red_35_to_28[..19])
  pair.expect_shown(["game 2 of 2", "Blue (Player 1) to play."], but_not: ["draw", "wins"])
}

test "undo returns to game 1, which counts as it's finished this time" {
  var pair = second_game_after(red_35_to_28)
  pair.press([:space, :u])
  pair.expect_shown(["game 2 of 2", "Neutral 63"])
  pair.press([:u, :n])
  expect pair.terminal.game() == replay(red_35_to_28[..19])
  pair.expect_shown(["game 1 of 2", "Blue (Player 2) to play."])
  pair.play([samples.square("c5")])
  pair.expect_shown(["Red won game 1, 34 squares to 29."])
  pair.press([:n])
  pair.play(red_35_to_28)
  pair.expect_shown(["Player 2 wins the match, 64 to 62!"])
}

test "the computer opens game 2 after n, and undo returns to game 1 before or after that peg" {
  var pair = afresh([:t, :two])
  pair.finish_game()
  first = pair.model.squares
  pair.terminal.advance(1h)
  expect pair.terminal.game() == replay(first)

  pair.press([:n])
  pair.terminal.advance(pause_time - 1ms)
  pair.expect_shown(["Neutral 63", "Red (medium computer) to play."])
  if each(false, true) {
    pair.terminal.advance(1ms)
    pair.expect_shown(["+ Red 63", "Blue (you) to play."])
  }

  pair.press([:u])
  pair.terminal.advance(1h)
  pair.expect_shown(["game 1 of 2", "Red (you) to play."])
  expect pair.terminal.game() == replay(first[..18])
}

test "the computer opens game 2 even if n comes at the moment of its last peg in game 1" {
  var pair = after_random_pegs(:blue_computer, 19, 1, :first_game)
  pair.terminal.send("n", after: pause_time)
  pair.expect_shown(["game 2 of 2", "Neutral 63"])
  pair.terminal.advance(pause_time)
  pair.expect_shown(["+ Red 63", "Blue (you) to play."])
}

test "a player who was Blue opens game 2, and undo gives back their last peg of game 1" {
  var pair = afresh([:c, :t, :one])
  pair.finish_game()
  first = pair.model.squares
  pair.press([:n])
  pair.terminal.advance(1h)
  pair.expect_shown(["game 2 of 2", "Neutral 63", "Red (you) to play."])
  pair.press([:u])
  pair.expect_shown(["game 1 of 2", "Blue (you) to play."])
  expect pair.terminal.game() == replay(first[..19])
}

test "a drawn game is announced in a match" {
  var pair = second_game_after(red_35_to_28)
  pair.play(mirrored_draw)
  pair.expect_shown(["Game 2 was drawn, 18 squares each.", "Player 1 wins the match, 53 to 46!"])
}

test "a player who looks further ahead than the computer is told that they won the match" {
  var pair = afresh(each<List<Key>>([:t, :one], [:c, :t, :one])), rng = random.new(1)
  for _ in 0..40 {
    pair.press([:n])
    if pair.model.is_reply_due() {
      pair.wait()
    } else {
      pair.play([choose(pair.terminal.game(), :medium, edit rng)])
    }
  }

  pair.expect_shown(["You win the match"])
}

test "each key does what the model says as a game or match opens, before and after a swap" {
  set_time_limit(120s)
  var start =
    after_random_pegs(each(Opponent.all), each(0, 1), 1, each(Stage.single_game, Stage.first_game))
  start.press(each<List<Key>>([:l, :p], [:l, :p, :c]))
  start.try_each_key()
}

test "a swap that makes the computer Red starts a whole pause, though an earlier one was running" {
  (opening, keys) =
    each<(List<Key>, List<Key>)>(([:one], [:c]), ([:c, :one], [:c, :c]), ([:one, :space], [:u, :c]))
  var pair = afresh(opening)
  pair.terminal.advance(pause_time - 1ms)
  pair.press(keys)
  pair.terminal.advance(pause_time - 1ms)
  pair.expect_shown(["Neutral 63", "Red (easy computer) to play."])
  pair.terminal.advance(1ms)
  pair.expect_shown(["+ Red 63", "Blue (you) to play."])
}

test "a swap that comes at the moment of the computer's opening peg leaves the frame empty" {
  var pair = afresh([:c, :one])
  pair.terminal.send("c", after: pause_time)
  pair.terminal.advance(1h)
  pair.expect_shown(["Neutral 63", "Red (you) to play."])
}

test "c does nothing in game 2, even before the player has a peg there" {
  opponent = each(Opponent.blue_computer, Opponent.red_computer)
  var pair = after_random_pegs(opponent, each(0, 1), 1, :second_game)
  before = pair.terminal.sitting()
  pair.press([:c])
  expect pair.terminal.sitting() == before
}

test "after a swap in game 1, the player has the other color in game 2" {
  var pair = afresh([:t, :one, :c])
  pair.finish_game()
  pair.expect_shown(["game 1 of 2", "You Blue"])
  pair.press([:n])
  pair.expect_shown(["game 2 of 2", "Red (you) to play."])

  // Ten undos take back all of the player's pegs from game 1, so they can swap again.
  pair.press(List.filled(10, Key.u) + [:c])
  pair.expect_shown(["game 1 of 2", "Neutral 63", "Red (you) to play."])
}

const swap_offer = "Press c to swap colors"

test "a swap to Blue lets the same computer open, and is still offered after its peg" {
  var pair = afresh([:two])
  pair.expect_shown(["Red (you) to play.", swap_offer])
  pair.press([:c])
  pair.expect_shown(["Neutral 63", "Red (medium computer) to play."])
  pair.wait()
  expect pair.terminal.game().pegs_played == 1
  pair.expect_shown(["+ Red 63", "Blue (you) to play.", swap_offer])
}

test "a swap to Red clears the opening peg and a refusal, and keeps the cursor and the preview" {
  var pair = afresh([:c, :three])
  pair.wait()
  opening = pair.model.squares[0]
  pair.play([opening])
  pair.press([:p])
  pair.expect_shown(["There's already a peg"])
  pair.press([:c])
  pair.expect_shown(
    [
      "+ Red 0{" ●".repeat(10)}",
      "~ Blue 0{" ■".repeat(10)}",
      "· Neutral 63",
      "Red (you) to play.",
      "Preview is on",
      "With a peg at {grid.square_name(opening)}:",
      "+ Red 63 +63",
    ],
    but_not: ["already", "…"],
  )

  screen = pair.terminal.text()
  expect single_spaced(screen).count("~ Blue 0") == 2  // in the scores and in the forecast
  pair.terminal.advance(1h)
  expect pair.terminal.text() == screen
  pair.expect_ignored(:u)
}

test "a second swap before the computer's pause ends calls off its opening" {
  var pair = afresh([:one, :c])
  pair.terminal.advance(each(0s, pause_time - 1ms))
  pair.press([:c])
  pair.terminal.advance(1h)
  pair.expect_shown(["Neutral 63", "Red (you) to play."])
}

test "c does nothing once the player has a peg, and swaps again when that's taken back" {
  var pair = afresh([:one, :space])
  for _ in 0..2 {
    pair.expect_shown([], but_not: [swap_offer])
    pair.expect_ignored(:c)
    pair.wait()
  }

  pair.press([:u])
  pair.expect_shown(["Neutral 63", swap_offer])
  pair.press([:c])
  pair.expect_shown(["Red (easy computer) to play."])
  pair.wait()
  pair.expect_shown(["+ Red 63", "Blue (you) to play."])
}

test "between friends, c isn't offered and does nothing" {
  var pair = afresh([:f])
  pair.expect_shown([], but_not: [swap_offer])
  pair.expect_ignored(:c)
  pair.press([:m, :t, :f, :c])
  pair.expect_shown(["Red (Player 1) to play."], but_not: [swap_offer])
}

test "a swap keeps a match a match, and the computer's opening counts toward its own total" {
  var pair = afresh([:t, :one, :c])
  pair.expect_shown(["game 1 of 2", "You Blue 0", "Computer (easy) Red 0"])
  pair.wait()
  pair.expect_shown(["You Blue 0", "Computer (easy) Red 63"])
}

test "a swap leaves the menu's color as it is, and c in the menu doesn't swap" {
  var pair = afresh([:one, :c])
  pair.wait()
  opened = pair.terminal.game()
  pair.press([:m])
  pair.expect_shown(["Against the computer you're Red"])
  pair.press([:c, :c, :b])
  expect pair.terminal.game() == opened
  pair.expect_shown(["Blue (you) to play."])
  pair.press([:m, :one])
  pair.expect_shown(["Neutral 63", "Red (you) to play."])
}

test "each key does what the model says just as the computer's peg appears" {
  var start = afresh(each<List<Key>>([:one, :space, :l], [:c, :one]))
  start.wait(is_hasty: true)
  start.press(each<List<Key>>([], [:u], [:c], [:m, :b], [:q, :n], [:m, :one, :y], [:m, :f, :y]))
  if not start.model.has_quit { start.try_each_key() }
}
