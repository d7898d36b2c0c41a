// The cursor, pegs, the preview and the flash.
import ./grid
import ./harness { afresh }
import ./model { Key }
import ./samples

fn cursor_after(keys: [Key]) -> Text {
  var pair = afresh([:f])
  pair.press(keys)
  grid.square_name(pair.terminal.sitting().cursor)
}

test "the cursor starts in the center" {
  expect afresh([:f]).terminal.text().contains("4 ║ ·   ·   ·   ·  [·]  ·   ·   ·   · ║")
}

test "arrows and letters move the cursor, which stops at the walls" {
  expect cursor_after([:up, :right]) == "f3" and cursor_after([:k, :l]) == "f3"
  expect cursor_after([:down, :left]) == "d5" and cursor_after([:j, :h]) == "d5"
  expect cursor_after(List.filled(6, Key.h) + List.filled(6, Key.k)) == "a1"
  expect cursor_after(List.filled(6, Key.l) + List.filled(6, Key.j)) == "i7"
}

test "space and Enter press pegs in turn, and the scores follow the film" {
  var pair = afresh([:f, :space])
  pair.expect_shown(["+ Red 63 ● ● ● ● ● ● ● ● ●", "~ Blue 0 ■ ■ ■ ■ ■ ■ ■ ■ ■ ■", "Blue to play."])
  pair.press([:l, :l, :l, :l, :enter])
  pair.expect_shown(["+ Red 62", "~ Blue 1", "Neutral 0", "is 3 edges long"])
}

test "a square that's taken is refused, until the cursor moves on" {
  var pair = afresh([:f, :space, :space])
  pair.expect_shown(["There's already a peg at e4.", "Blue to play."])
  pair.press([:h])
  pair.expect_shown([], but_not: ["already"])
}

test "the reason for a refusal outlasts the menu, the question and a preview" {
  var pair = afresh([:f, :space, :space])
  pair.expect_shown(["There's already a peg at e4."])
  for (first, second) in [(Key.m, Key.b), (Key.q, Key.n), (Key.p, Key.p)] {
    pair.press([first, second])
    pair.expect_shown(["There's already a peg at e4."])
  }
}

test "two pegs in corners each get a dashed bubble, and a third leaves one solid bubble" {
  var pair = afresh([:f])
  pair.play(samples.squares("a1 i7"))
  pair.expect_shown(["+ Red 1 ", "~ Blue 1 ", "Neutral 61", "is 2 edges long"])
  pair.expect_shown(["1 ║ ● ╎", "║╌╌╌╯", "╭╌╌╌║", "╎[■]║"], but_not: ["━", "┃"])
  pair.play(samples.squares("b1"))
  pair.expect_shown(["+ Red 62", "~ Blue 1 ", "Neutral 0", "is 2 edges long"])
  pair.expect_shown(["┏━━━║", "┃ ■ ║"], but_not: ["╌", "╎"])
}

test "a preview draws the film that a peg would make, and plays nothing" {
  var pair = afresh([:f, :space, :l, :l, :l, :l, :p])
  pair.expect_shown(["┃[■]║", "Preview is on", "+ Red 63"])
  pair.press([:p])
  pair.expect_shown(["+ [+]║"])
  expect pair.terminal.game().pegs_played == 1
  pair.press([:p, :space, :h])
  pair.expect_shown([], but_not: ["Preview is on"])
}

test "a preview says that it's on, even over a square that's taken" {
  afresh([:f, :space, :p]).expect_shown(["Preview is on", "[●]"])
}

test "the squares that change hands flash for a moment" {
  var pair = afresh([:f, :space, :l, :l, :l, :l, :space])
  expect pair.terminal.sitting().swung == [35]
  pair.terminal.advance(flash_time)
  expect pair.terminal.sitting().swung.is_empty()
}

test "a peg that arrives along with a swap flashes for the usual time" {
  var pair = afresh([:c, :one])
  pair.terminal.advance(pause_time)
  pair.terminal.advance(1ms)
  pair.terminal.advance(each(flash_time - 2ms, flash_time - 1ms))
  pair.terminal.send("c ")
  pair.terminal.advance(flash_time - 1ms)
  expect pair.terminal.sitting().swung.size == 63
  pair.terminal.advance(1ms)
  expect pair.terminal.sitting().swung.is_empty()
}
