// The computer's pause and its reply. src/main.tests has the tests that need the real event loop,
// in which keys arrive while it thinks.
import ./grid { Square }
import ./harness { afresh }
import ./model { Key }

test "the computer replies after a pause, and the player can't move for it" {
  (key, level) = each((Key.one, "easy"), (Key.two, "medium"), (Key.three, "hard"))
  var pair = afresh([key, :space, :h, :space])
  pair.expect_shown(["Blue ({level} computer) to play."])
  expect pair.terminal.game().pegs_played == 1
  pair.terminal.advance(pause_time)
  pair.expect_shown(["Red (you) to play."])
  pair.terminal.advance(1m)
  expect pair.terminal.game().pegs_played == 2
}

test "the computer opens if the player chooses blue" {
  var pair = afresh([:c, :one])
  pair.terminal.advance(pause_time)
  pair.expect_shown(["+ Red 63", "Blue (you) to play."])
}

test "the computer doesn't open the same way in each game of a run" {
  var pair = afresh([:c]), openings = Set<Square?>()
  for _ in 0..5 {
    pair.press([:one])
    pair.wait()
    openings.add(pair.terminal.game().last_peg)
    pair.press([:m])
  }

  expect openings.size > 1
}

test "a game against the computer runs to its end" {
  var pair = afresh(each<List<Key>>([:two], [:c, :two]))
  for attempt in 0..20 {
    pair.play([attempt * 3])
    pair.wait()
  }

  pair.expect_shown(["(medium computer) wins"])
}

test "the computer waits during the question, and then takes a whole pause" {
  var pair = afresh([:one, :space, :q])
  pair.terminal.advance(3s)
  pair.press([:n])
  pair.terminal.advance(pause_time - 1ms)
  pair.expect_shown(["Blue (easy computer) to play."])
  expect pair.terminal.game().pegs_played == 1
  pair.terminal.advance(1ms)
  expect pair.terminal.game().pegs_played == 2
}

test "Space does nothing while the computer thinks, though it's only read after the reply" {
  var pair = afresh([:three, :space, :l])
  pair.terminal.advance(pause_time)
  pair.terminal.send(" ", after: 100ms)
  pair.expect_shown(["Red (you) to play."])
  pair.terminal.advance(1h)
  expect pair.terminal.game().pegs_played == 2 and pair.terminal.sitting().refusal is none
}
