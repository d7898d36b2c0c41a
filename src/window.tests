// The smallest window that's meant to show everything, and smaller ones.
import ./computer_turn { pause_time }
import ./harness { Terminal, afresh, after_random_pegs, second_game_after }
import ./model { Key, replay }
import ./samples { blue_53_to_10 }

test "nothing is cut off at the size that a smaller window asks for" {
  var pair = afresh([])
  pair.terminal.send(each("", "fp", "3 ", "fcm", "tfcm", "tfp", "t2 p", "2p", "t2p", "t2pc"))
  pair.terminal.resize((79, 22))
  pair.expect_shown(["Enlarge the window to 80×22"])
  pair.terminal.resize((80, 22))
  pair.expect_shown([], but_not: ["Enlarge", "…"])
}

test "the smallest window has room for the computer's win, a refusal and the preview's notice" {
  var pair = after_random_pegs(:blue_computer, 18, 0)
  pair.move_to(0)
  pair.press([:space, :p])
  pair.wait()
  pair.press([:space])
  pair.expect_shown(["squares to 10!", "All the pegs are in.", "Preview is on"])
}

test "the smallest window has room for each ending of a match, a refusal and the preview's notice" {
  var pair = afresh(each<List<Key>>([:t, :f], [:t, :two], [:c, :t, :two]))
  for _ in 0..2 {
    pair.press([:n])
    pair.finish_game()
    pair.press([:p, :space])
    pair.expect_shown(["All the pegs are in.", "Preview is on: p turns it off"], but_not: ["…"])
  }
}

test "a total of three digits shows whole, along with a preview's notice and a refusal" {
  var pair = second_game_after(blue_53_to_10)
  pair.press([:space, :p, :space])
  pair.expect_shown([
    "Player 1 Blue 10",
    "Player 2 Red 116",
    "Preview is on: p turns it off",
    "There's already a peg at e4.",
  ])
  pair.move_to(samples.square("a1"))
  pair.expect_shown(["Player 1 11", "Player 2 115", "Preview is on: p turns it off"])
}

test "a small window shows the whole question, and the game is there when it's enlarged" {
  var pair = afresh([:f, :space, :q])
  pair.terminal.resize((40, 10))
  pair.expect_shown([
    "Enlarge the window to 80×22",
    "This game will be lost. Do you want to quit?",
    "y Yes, quit",
    "n No, keep it (or Esc)",
  ])
  pair.terminal.resize((80, 22))
  pair.press([:n])
  expect pair.terminal.game() == replay(samples.squares("e4"))
  pair.expect_shown(["[●]", "Blue to play."])
}

test "any keys can be pressed in a window of any size" (choices: List<u8>, columns: u8, rows: u8) {
  var terminal = Terminal {}  // Unlike afresh, this lets even the first frame be small.
  terminal.resize((Int(columns) / 2, Int(rows) / 8))
  for choice in choices.first_items(40) {
    events =
      terminal.session.active_events().filter(event => event is not :key(:char('q' | 'Q'), _))
    terminal.session.send_event(events[choice % events.size])
    terminal.advance(if choice % 3 == 0 { pause_time } else { 0s })
  }
}
