import random
import ./computer { choose }
import ./computer_turn { pause_time }
import ./grid { Square }
import ./harness {
  Opponent, Stage, Terminal, afresh, after_random_pegs, second_game_after, single_spaced,
}
import ./model { Key, replay }
import ./samples {
  blue_53_to_10, mirrored_draw, red_35_to_28, red_36_to_18, red_41_to_15, row_by_row,
}

test "undo takes back one peg between friends, even the last, and skips refused ones" {
  var pair = afresh([:f, :space, :h, :space, :space, :u])
  pair.expect_shown(["+ Red 63", "Blue to play."])
  pair.press([:u, :u, :u])
  pair.expect_shown(["Neutral 63", "Red to play."])
  pair.play(red_36_to_18)
  pair.press([:u])
  pair.expect_shown(["Blue to play."])
}

test "undo takes back the computer's reply too, but not its opening" {
  var pair = afresh([:c, :one])
  pair.wait()
  opening = pair.terminal.game()
  pair.play([if opening.last_peg == 0 { 1 } else { 0 }])
  pair.terminal.advance(each(0s, pause_time))  // The reply may not have come yet.
  expect pair.terminal.game() != opening
  pair.terminal.send("uu")
  pair.terminal.advance(1m)
  expect pair.terminal.game() == opening
}

test "nothing is cut off at the size that a smaller window asks for" {
  var pair = afresh([])
  pair.terminal.send(each("", "fp", "3 ", "fcm", "tfcm", "tfp", "t2 p", "2p", "t2p", "t2pc"))
  pair.terminal.resize((79, 22))
  pair.expect_shown(["Enlarge the window to 80×22"])
  pair.terminal.resize((80, 22))
  pair.expect_shown([], but_not: ["Enlarge", "…"])
}

test "any keys can be pressed in a window of any size" (choices: List<u8>, columns: u8, rows: u8) {
  var terminal = Terminal {}  // Unlike afresh, this lets even the first frame be small.
  terminal.resize((Int(columns) / 2, Int(rows) / 8))
  for choice in choices.first_items(40) {
    events =
      terminal.session.active_events().filter(event => event is not :key(:char('q' | 'Q'), _))
    terminal.session.send_event(events[choice % events.size])
    terminal.advance(if choice % 3 == 0 { pause_time } else { 0s })
  }
}

// Pegs, undos, swaps and n have steps of their own, since single keys would seldom get far into a
// game.
type Step =
  | key(Key)
  | right_after_escape(Key)
  | peg_at(Square)
  | undo
  | swap
  | next_game
  | wait(Bool)

type Steps = List<Step> where it.size <= 40
type PegCount = Int where 0 <= it <= 20

test "any keys and pauses, from any stage of a game or match, do what the model says" (
  opponent: Opponent,
  stage: Stage,
  pegs: PegCount,
  seed: u64,
  steps: Steps,
) {
  set_time_limit(120s)
  var pair = after_random_pegs(opponent, pegs, seed, stage)
  for step in steps {
    if pair.model.has_quit { return }
    match step {
      :key(key) => pair.press([key])
      :right_after_escape(key) => pair.press_right_after_escape(key)
      :peg_at(square) => {
        pair.move_to(square)
        pair.press([:space])
      }
      :undo => pair.press([:u])
      :swap => pair.press([:c])
      :next_game => pair.press([:n])
      :wait(is_hasty) => pair.wait(is_hasty)
    }
  }
}

test "each key does what the model says, on either player's turn and on every screen" {
  var start = after_random_pegs(each(Opponent.all), each(2, 3), 1)
  start.press(each<List<Key>>([], [:l], [:l, :p], [:m], [:l, :p, :q], [:m, :q], [:m, :t, :two]))
  start.try_each_key()
}

test "each key does what the model says as either game of a match ends, and as game 2 begins" {
  set_time_limit(120s)
  (stage, pegs) =
    each<(Stage, Int)>((:first_game, 20), (:second_game, 0), (:second_game, 1), (:second_game, 20))
  var start = after_random_pegs(each(Opponent.all), pegs, 1, stage)
  start.press([:p])
  if pegs == 20 { start.press([:space]) }
  start.try_each_key()
}

test "q and y quit, and any key that the model doesn't know does nothing" {
  var pair = after_random_pegs(:friend, 2, 1)
  pair.press(each<List<Key>>([:l], [:m], [:q]))
  for code in 0..128 {
    typed = "{Char(u8(code))}"

    // Ctrl-C interrupts, Ctrl-H is Backspace and Ctrl-Z suspends.
    if typed is "\x03" | "\x08" | "\x1a" { continue }
    if Key.all.any(key => key.typed == typed.lower_ascii()) { continue }
    pair.terminal.send(typed)
    pair.expect_alike()
    expect not pair.terminal.session.has_quit()
  }

  pair.terminal.send("qy")
  expect pair.terminal.session.has_quit()
}

test "a key does the same in the other form that terminals send it in" {
  (key, typed) = each<(Key, Str)>(
    (:left, "\x1bOD"),
    (:down, "\x1bOB"),
    (:up, "\x1bOA"),
    (:right, "\x1bOC"),
    (:enter, "\x1bOM"),
    (:backspace, "\x08"),
  )

  var pair = after_random_pegs(each(Opponent.all), 2, 1)
  pair.press(each<List<Key>>([:l], [:m]))
  pair.terminal.send(typed)
  pair.model.press(key)
  pair.expect_alike()
}

test "whatever key arrives along with an Esc, the menu opens or closes and the game is kept" {
  var pair = after_random_pegs(:friend, 2, 1)
  pair.press(each<List<Key>>([], [:m]))
  before = pair.terminal.sitting()
  pair.press_right_after_escape(each(Key.all))
  expect pair.terminal.sitting() == before
}

test "a finished game against the computer can be undone to its start, one turn at a time" {
  (opponent, first_turn) = each((Opponent.blue_computer, 0), (Opponent.red_computer, 1))
  var pair = after_random_pegs(opponent, 20, 1)
  for round in reverse 0..10 {
    pair.press([:u])
    pair.wait()
    expect pair.terminal.game().pegs_played == first_turn + 2 * round
  }

  pair.press([:u])
  expect pair.terminal.game().pegs_played == first_turn
}

test "a finished match can be undone to its start, one turn at a time" {
  (opponent, turns, first_turn) =
    each<(Opponent, Int, Int)>((:friend, 40, 0), (:blue_computer, 20, 0), (:red_computer, 20, 1))
  var pair = after_random_pegs(opponent, 20, 1, :second_game)
  for _ in 0..turns {
    pair.press([:u])
    pair.wait()
  }

  expect pair.terminal.sitting().contest.game_number() == 1
  expect pair.terminal.game().pegs_played == first_turn
}

test "a game against the computer can be finished again after an undo" {
  var pair = after_random_pegs(each(Opponent.blue_computer, Opponent.red_computer), 20, 1)
  pair.press([:u])
  expect pair.terminal.game().outcome() is none
  pair.press([:space])
  pair.wait()
  expect pair.terminal.game().outcome() is not none
}

test "the smallest window has room for the computer's win, a refusal and the preview's notice" {
  var pair = after_random_pegs(:blue_computer, 18, 0)
  pair.move_to(0)
  pair.press([:space, :p])
  pair.wait()
  pair.press([:space])
  pair.expect_shown(["squares to 10!", "All the pegs are in.", "Preview is on"])
}

test "the greater total wins a match, though each player won a game" {
  var pair = afresh([:t, :f])
  pair.play(red_35_to_28)
  pair.press([:space])
  pair.expect_shown(
    [
      "game 1 of 2",
      "Player 1 Red 35",
      "Player 2 Blue 28",
      "Red won game 1, 35 squares to 28.",
      "Press n to start game 2.",
    ],
    but_not: ["the match", "draw"],
  )

  pair.press([:n])
  pair.expect_shown(["Player 1 Blue 35", "Player 2 Red 28", "Red (Player 2) to play."])
  pair.play(red_41_to_15[..19])
  pair.move_to(samples.square("c5"))
  pair.expect_shown(["Player 1 Blue 49", "Player 2 Red 70", "Player 1 50", "Player 2 69"])
  pair.press([:space])
  pair.expect_shown(["game 2 of 2", "Player 2 wins the match, 69 to 50!"])
}

test "equal totals draw a match, and undo takes back its result" {
  var pair = second_game_after(red_35_to_28)
  pair.play(red_35_to_28)
  pair.press([:n])
  pair.expect_shown(["The match is a draw, 63 each."])
  pair.press([:u])
  expect pair.terminal.game() == replay(red_35_to_28[..19])
  pair.expect_shown(["game 2 of 2", "Blue (Player 1) to play."], but_not: ["draw", "wins"])
}

test "a total of three digits shows whole, along with a preview's notice and a refusal" {
  var pair = second_game_after(blue_53_to_10)
  pair.press([:space, :p, :space])
  pair.expect_shown([
    "Player 1 Blue 10",
    "Player 2 Red 116",
    "Preview is on: p turns it off",
    "There's already a peg at e4.",
  ])
  pair.move_to(samples.square("a1"))
  pair.expect_shown(["Player 1 11", "Player 2 115", "Preview is on: p turns it off"])
}

test "undo returns to game 1, which counts as it's finished this time" {
  var pair = second_game_after(red_35_to_28)
  pair.press([:space, :u])
  pair.expect_shown(["game 2 of 2", "Neutral 63"])
  pair.press([:u, :n])
  expect pair.terminal.game() == replay(red_35_to_28[..19])
  pair.expect_shown(["game 1 of 2", "Blue (Player 2) to play."])
  pair.play([samples.square("c5")])
  pair.expect_shown(["Red won game 1, 34 squares to 29."])
  pair.press([:n])
  pair.play(red_35_to_28)
  pair.expect_shown(["Player 2 wins the match, 64 to 62!"])
}

test "the computer opens game 2 after n, and undo returns to game 1 before or after that peg" {
  var pair = afresh([:t, :two])
  pair.finish_game()
  first = pair.model.squares
  pair.terminal.advance(1h)
  expect pair.terminal.game() == replay(first)

  pair.press([:n])
  pair.terminal.advance(pause_time - 1ms)
  pair.expect_shown(["Neutral 63", "Red (medium computer) to play."])
  if each(false, true) {
    pair.terminal.advance(1ms)
    pair.expect_shown(["+ Red 63", "Blue (you) to play."])
  }

  pair.press([:u])
  pair.terminal.advance(1h)
  pair.expect_shown(["game 1 of 2", "Red (you) to play."])
  expect pair.terminal.game() == replay(first[..18])
}

test "the computer opens game 2 even if n comes at the moment of its last peg in game 1" {
  var pair = after_random_pegs(:blue_computer, 19, 1, :first_game)
  pair.terminal.send("n", after: pause_time)
  pair.expect_shown(["game 2 of 2", "Neutral 63"])
  pair.terminal.advance(pause_time)
  pair.expect_shown(["+ Red 63", "Blue (you) to play."])
}

test "a player who was Blue opens game 2, and undo gives back their last peg of game 1" {
  var pair = afresh([:c, :t, :one])
  pair.finish_game()
  first = pair.model.squares
  pair.press([:n])
  pair.terminal.advance(1h)
  pair.expect_shown(["game 2 of 2", "Neutral 63", "Red (you) to play."])
  pair.press([:u])
  pair.expect_shown(["game 1 of 2", "Blue (you) to play."])
  expect pair.terminal.game() == replay(first[..19])
}

test "the smallest window has room for each ending of a match, a refusal and the preview's notice" {
  var pair = afresh(each<List<Key>>([:t, :f], [:t, :two], [:c, :t, :two]))
  for _ in 0..2 {
    pair.press([:n])
    pair.finish_game()
    pair.press([:p, :space])
    pair.expect_shown(["All the pegs are in.", "Preview is on: p turns it off"], but_not: ["…"])
  }
}

test "a drawn game is announced in a match" {
  var pair = second_game_after(red_35_to_28)
  pair.play(mirrored_draw)
  pair.expect_shown(["Game 2 was drawn, 18 squares each.", "Player 1 wins the match, 53 to 46!"])
}

test "a player who looks further ahead than the computer is told that they won the match" {
  var pair = afresh(each<List<Key>>([:t, :one], [:c, :t, :one])), rng = random.new(1)
  for _ in 0..40 {
    pair.press([:n])
    if pair.model.is_reply_due() {
      pair.wait()
    } else {
      pair.play([choose(pair.terminal.game(), :medium, edit rng)])
    }
  }

  pair.expect_shown(["You win the match"])
}

test "each key does what the model says as a game or match opens, before and after a swap" {
  set_time_limit(120s)
  var start =
    after_random_pegs(each(Opponent.all), each(0, 1), 1, each(Stage.single_game, Stage.first_game))
  start.press(each<List<Key>>([:l, :p], [:l, :p, :c]))
  start.try_each_key()
}

test "a swap that makes the computer Red starts a whole pause, though an earlier one was running" {
  (opening, keys) =
    each<(List<Key>, List<Key>)>(([:one], [:c]), ([:c, :one], [:c, :c]), ([:one, :space], [:u, :c]))
  var pair = afresh(opening)
  pair.terminal.advance(pause_time - 1ms)
  pair.press(keys)
  pair.terminal.advance(pause_time - 1ms)
  pair.expect_shown(["Neutral 63", "Red (easy computer) to play."])
  pair.terminal.advance(1ms)
  pair.expect_shown(["+ Red 63", "Blue (you) to play."])
}

test "a swap that comes at the moment of the computer's opening peg leaves the frame empty" {
  var pair = afresh([:c, :one])
  pair.terminal.send("c", after: pause_time)
  pair.terminal.advance(1h)
  pair.expect_shown(["Neutral 63", "Red (you) to play."])
}

test "c does nothing in game 2, even before the player has a peg there" {
  opponent = each(Opponent.blue_computer, Opponent.red_computer)
  var pair = after_random_pegs(opponent, each(0, 1), 1, :second_game)
  before = pair.terminal.sitting()
  pair.press([:c])
  expect pair.terminal.sitting() == before
}

test "after a swap in game 1, the player has the other color in game 2" {
  var pair = afresh([:t, :one, :c])
  pair.finish_game()
  pair.expect_shown(["game 1 of 2", "You Blue"])
  pair.press([:n])
  pair.expect_shown(["game 2 of 2", "Red (you) to play."])

  // Ten undos take back all of the player's pegs from game 1, so they can swap again.
  pair.press(List.filled(10, Key.u) + [:c])
  pair.expect_shown(["game 1 of 2", "Neutral 63", "Red (you) to play."])
}

const swap_offer = "Press c to swap colors"

test "a swap to Blue lets the same computer open, and is still offered after its peg" {
  var pair = afresh([:two])
  pair.expect_shown(["Red (you) to play.", swap_offer])
  pair.press([:c])
  pair.expect_shown(["Neutral 63", "Red (medium computer) to play."])
  pair.wait()
  expect pair.terminal.game().pegs_played == 1
  pair.expect_shown(["+ Red 63", "Blue (you) to play.", swap_offer])
}

test "a swap to Red clears the opening peg and a refusal, and keeps the cursor and the preview" {
  var pair = afresh([:c, :three])
  pair.wait()
  opening = pair.model.squares[0]
  pair.play([opening])
  pair.press([:p])
  pair.expect_shown(["There's already a peg"])
  pair.press([:c])
  pair.expect_shown(
    [
      "+ Red 0{" ●".repeat(10)}",
      "~ Blue 0{" ■".repeat(10)}",
      "· Neutral 63",
      "Red (you) to play.",
      "Preview is on",
      "With a peg at {grid.square_name(opening)}:",
      "+ Red 63 +63",
    ],
    but_not: ["already", "…"],
  )

  screen = pair.terminal.text()
  expect single_spaced(screen).count("~ Blue 0") == 2  // in the scores and in the forecast
  pair.terminal.advance(1h)
  expect pair.terminal.text() == screen
  pair.expect_ignored(:u)
}

test "a second swap before the computer's pause ends calls off its opening" {
  var pair = afresh([:one, :c])
  pair.terminal.advance(each(0s, pause_time - 1ms))
  pair.press([:c])
  pair.terminal.advance(1h)
  pair.expect_shown(["Neutral 63", "Red (you) to play."])
}

test "c does nothing once the player has a peg, and swaps again when that's taken back" {
  var pair = afresh([:one, :space])
  for _ in 0..2 {
    pair.expect_shown([], but_not: [swap_offer])
    pair.expect_ignored(:c)
    pair.wait()
  }

  pair.press([:u])
  pair.expect_shown(["Neutral 63", swap_offer])
  pair.press([:c])
  pair.expect_shown(["Red (easy computer) to play."])
  pair.wait()
  pair.expect_shown(["+ Red 63", "Blue (you) to play."])
}

test "between friends, c isn't offered and does nothing" {
  var pair = afresh([:f])
  pair.expect_shown([], but_not: [swap_offer])
  pair.expect_ignored(:c)
  pair.press([:m, :t, :f, :c])
  pair.expect_shown(["Red (Player 1) to play."], but_not: [swap_offer])
}

test "a swap keeps a match a match, and the computer's opening counts toward its own total" {
  var pair = afresh([:t, :one, :c])
  pair.expect_shown(["game 1 of 2", "You Blue 0", "Computer (easy) Red 0"])
  pair.wait()
  pair.expect_shown(["You Blue 0", "Computer (easy) Red 63"])
}

test "a swap leaves the menu's color as it is, and c in the menu doesn't swap" {
  var pair = afresh([:one, :c])
  pair.wait()
  opened = pair.terminal.game()
  pair.press([:m])
  pair.expect_shown(["Against the computer you're Red"])
  pair.press([:c, :c, :b])
  expect pair.terminal.game() == opened
  pair.expect_shown(["Blue (you) to play."])
  pair.press([:m, :one])
  pair.expect_shown(["Neutral 63", "Red (you) to play."])
}

test "a Delete that arrives in two pieces doesn't throw a match away" {
  var pair = afresh([:t, :f, :space])
  before = pair.terminal.sitting()
  pair.terminal.send("\x1b")
  pair.terminal.advance(100ms)
  pair.terminal.send("[3~")
  expect pair.terminal.sitting() == before
}

test "a slip onto q doesn't end a match, on either screen" {
  pair = afresh(each<List<Key>>([:t, :f, :space, :q], [:t, :f, :space, :m, :q]))
  expect not pair.terminal.session.has_quit()
}

test "declining the question that a broken Delete brings up keeps the match and its undo" {
  var pair = afresh([:t, :f, :space, :escape])
  pair.terminal.send("[3~", after: 100ms)
  pair.model.press(:three)
  pair.expect_shown(["This match will be lost. Do you want to start another?", "y Yes", "n No"])
  pair.press([:n])
  pair.expect_shown(["Back to the game"])
  pair.press([:b])
  pair.expect_shown(["game 1 of 2", "[●]", "Player 1 Red 63", "Player 2 Blue 0"])
  pair.press([:u])
  pair.expect_shown(["Neutral 63"])
}

test "only y answers yes to quitting, and Esc returns to the board as it was" {
  var pair = afresh([:f, :space, :l, :p])
  screen = pair.terminal.text()
  pair.press([:q])
  pair.expect_shown(["This game will be lost. Do you want to quit?", "y Yes", "n No", "Esc"])
  for key in [Key.space, Key.enter, Key.u, Key.q, Key.one] { pair.expect_ignored(key) }
  pair.press([:escape])
  expect pair.terminal.text() == screen
  pair.terminal.send("q\x1by")
  expect pair.terminal.text() == screen and not pair.terminal.session.has_quit()
  pair.press([:q, :y])
  expect pair.terminal.session.has_quit()
}

test "y starts what was asked for, and the computer's peg alone doesn't put it under way" {
  var pair = afresh([:f, :space, :m, :t, :two])
  pair.expect_shown(["This game will be lost."])
  pair.press([:y])
  pair.expect_shown(["game 1 of 2", "You Red 0", "Computer (medium) Blue 0", "Neutral 63"])
  pair.press([:c])
  pair.wait()
  pair.press([:q])
  expect pair.terminal.game().pegs_played == 1 and pair.terminal.session.has_quit()
}

test "a match is under way between its games and as game 2 starts, until it has a result" {
  var pair = afresh([:t, :f])
  pair.play(row_by_row)
  pair.press([:q])
  pair.expect_shown(["This match will be lost."])
  pair.press([:n])
  pair.expect_shown(["game 1 of 2", "Press n to start game 2."])
  pair.press([:n, :q])
  pair.expect_shown(["This match will be lost."])
  pair.press([:n])
  pair.play(row_by_row)
  pair.expect_shown(["The match is a draw"])
  pair.press([:q])
  expect pair.terminal.session.has_quit()
}

test "a single game isn't under way once it has a result, unless that's taken back" {
  var pair = after_random_pegs(each(Opponent.all), 20, 1)
  is_undone = each(false, true)
  if is_undone { pair.press([:u]) }
  pair.press([:q])
  expect pair.terminal.session.has_quit() != is_undone
}

test "each key does what the model says just as the computer's peg appears" {
  var start = afresh(each<List<Key>>([:one, :space, :l], [:c, :one]))
  start.wait(is_hasty: true)
  start.press(each<List<Key>>([], [:u], [:c], [:m, :b], [:q, :n], [:m, :one, :y], [:m, :f, :y]))
  if not start.model.has_quit { start.try_each_key() }
}

test "a match can be started, played and quit with Caps Lock on" {
  var pair = afresh([])
  pair.terminal.send("TFL ")
  pair.expect_shown(["game 1 of 2", "Player 1 Red 63"])
  expect pair.terminal.game().last_peg == samples.square("f4")
  pair.terminal.send("JP")
  pair.expect_shown(["With a peg at f5:", "Preview is on"])
  pair.terminal.send("U")
  pair.expect_shown(["Neutral 63"])
  pair.terminal.send(" MBQ")
  pair.expect_shown(["This match will be lost."])
  pair.terminal.send("N")
  pair.expect_shown(["Player 1 Red 63"])
  expect pair.terminal.game().last_peg == samples.square("f5")
  pair.terminal.send("QY")
  expect pair.terminal.session.has_quit()
}

test "every capital does just what its small letter does, on every screen and at any stage" {
  set_time_limit(120s)
  var start = after_random_pegs(each(Opponent.all), each(0, 3, 20), 1, :first_game).terminal
  start.send(each("", "m", "q", "mf"))
  for prefix in ["", "\x1b"] {
    for letter in "abcdefghijklmnopqrstuvwxyz".chars {
      var small = Terminal { app: start.app }, capital = Terminal { app: start.app }
      small.send("{prefix}{letter}")
      capital.send("{prefix}{letter.upper_ascii()}")
      expect capital.text() == small.text()
      expect capital.app.sitting == small.app.sitting
      expect capital.session.has_quit() == small.session.has_quit()
    }
  }
}

test "pasted text does nothing, on the board or in answer to the question" {
  var pair = afresh([:f, :space, :l])
  pair.terminal.send("\x1b[200~ uqy\x1b[201~")
  pair.expect_alike()
  pair.expect_shown(["(●) [+]", "Blue to play.", "With a peg at f4:"])
  pair.press([:q])
  pair.terminal.send("\x1b[200~y\x1b[201~")
  pair.expect_alike()
  pair.expect_shown(["This game will be lost."])
}

test "a small window shows the whole question, and the game is there when it's enlarged" {
  var pair = afresh([:f, :space, :q])
  pair.terminal.resize((40, 10))
  pair.expect_shown([
    "Enlarge the window to 80×22",
    "This game will be lost. Do you want to quit?",
    "y Yes, quit",
    "n No, keep it (or Esc)",
  ])
  pair.terminal.resize((80, 22))
  pair.press([:n])
  expect pair.terminal.game() == replay(samples.squares("e4"))
  pair.expect_shown(["[●]", "Blue to play."])
}

test "the question names what would be lost, and declining keeps the menu's choices" {
  var pair = afresh([:f, :space, :m, :t, :c, :three])
  pair.expect_shown(["This game will be lost"], but_not: ["This match"])
  pair.press([:n])
  pair.expect_shown(["You've chosen a match", "you're Blue in game 1"])
  pair.press([:three, :y])
  pair.expect_shown(["game 1 of 2", "Neutral 63", "Red (hard computer) to play."])
}

test "a match is under way again when its result is taken back, until it's finished again" {
  var pair = second_game_after(row_by_row)
  pair.play(row_by_row)
  pair.expect_shown(["Blue won game 2, 53 squares to 10.", "The match is a draw, 63 each."])
  pair.press([:u, :q])
  pair.expect_shown(["This match will be lost."])
  pair.press([:n, :space, :m, :f])
  pair.expect_shown(["game 1 of 2", "Neutral 63"], but_not: ["will be lost"])
}
