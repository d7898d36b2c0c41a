// Capitals, pastes and the other forms in which keys arrive.
import ./harness { Opponent, Terminal, afresh, after_random_pegs }
import ./model { Key }
import ./samples

test "q and y quit, and any key that the model doesn't know does nothing" {
  var pair = after_random_pegs(:friend, 2, 1)
  pair.press(each<List<Key>>([:l], [:m], [:q]))
  for code in 0..128 {
    typed = "{Char(u8(code))}"

    // Ctrl-C interrupts, Ctrl-H is Backspace and Ctrl-Z suspends.
    if typed is "\x03" | "\x08" | "\x1a" { continue }
    if Key.all.any(key => key.typed == typed.lower_ascii()) { continue }
    pair.terminal.send(typed)
    pair.expect_alike()
    expect not pair.terminal.session.has_quit()
  }

  pair.terminal.send("qy")
  expect pair.terminal.session.has_quit()
}

test "a key does the same in the other form that terminals send it in" {
  (key, typed) = each<(Key, Str)>(
    (:left, "\x1bOD"),
    (:down, "\x1bOB"),
    (:up, "\x1bOA"),
    (:right, "\x1bOC"),
    (:enter, "\x1bOM"),
    (:backspace, "\x08"),
  )

  var pair = after_random_pegs(each(Opponent.all), 2, 1)
  pair.press(each<List<Key>>([:l], [:m]))
  pair.terminal.send(typed)
  pair.model.press(key)
  pair.expect_alike()
}

test "whatever key arrives along with an Esc, the menu opens or closes and the game is kept" {
  var pair = after_random_pegs(:friend, 2, 1)
  pair.press(each<List<Key>>([], [:m]))
  before = pair.terminal.sitting()
  pair.press_right_after_escape(each(Key.all))
  expect pair.terminal.sitting() == before
}

test "a match can be started, played and quit with Caps Lock on" {
  var pair = afresh([])
  pair.terminal.send("TFL ")
  pair.expect_shown(["game 1 of 2", "Player 1 Red 63"])
  expect pair.terminal.game().last_peg == samples.square("f4")
  pair.terminal.send("JP")
  pair.expect_shown(["With a peg at f5:", "Preview is on"])
  pair.terminal.send("U")
  pair.expect_shown(["Neutral 63"])
  pair.terminal.send(" MBQ")
  pair.expect_shown(["This match will be lost."])
  pair.terminal.send("N")
  pair.expect_shown(["Player 1 Red 63"])
  expect pair.terminal.game().last_peg == samples.square("f5")
  pair.terminal.send("QY")
  expect pair.terminal.session.has_quit()
}

test "every capital does just what its small letter does, on every screen and at any stage" {
  set_time_limit(120s)
  var start = after_random_pegs(each(Opponent.all), each(0, 3, 20), 1, :first_game).terminal
  start.send(each("", "m", "q", "mf"))
  for prefix in ["", "\x1b"] {
    for letter in "abcdefghijklmnopqrstuvwxyz".chars {
      var small = Terminal { app: start.app }, capital = Terminal { app: start.app }
      small.send("{prefix}{letter}")
      capital.send("{prefix}{letter.upper_ascii()}")
      expect capital.text() == small.text()
      expect capital.app.sitting == small.app.sitting
      expect capital.session.has_quit() == small.session.has_quit()
    }
  }
}

test "pasted text does nothing, on the board or in answer to the question" {
  var pair = afresh([:f, :space, :l])
  pair.terminal.send("\x1b[200~ uqy\x1b[201~")
  pair.expect_alike()
  pair.expect_shown(["(●) [+]", "Blue to play.", "With a peg at f4:"])
  pair.press([:q])
  pair.terminal.send("\x1b[200~y\x1b[201~")
  pair.expect_alike()
  pair.expect_shown(["This game will be lost."])
}
