// A Session runs the view with no terminal.

type Terminal { app: App = App.new(), session: ui.Session = ui.Session.new((80, 24)) }

// Types these keys, and returns the text on the screen.
fn Terminal.send(edit self, keys: Str) -> Text {
  @session.send_keys(keys)
  @session.render((edit provider) => with ui.View = edit provider { show(edit @app) }).text()
}

// Returns whether the screen has each of these phrases, however they're spaced.
fn shows(screen: Str, phrases: [Str]) -> Bool {
  words = screen.words().list().join(" ")
  phrases.all(phrase => words.contains(phrase))
}

fn cursor_after(keys: Str) -> Text {
  var terminal = Terminal {}
  _ = terminal.send(keys)
  grid.square_name(terminal.app.cursor)
}

test "the cursor starts in the center" {
  var terminal = Terminal {}
  expect terminal.send("").contains("4 ║ ·   ·   ·   ·  [·]  ·   ·   ·   · ║")
}

test "arrows and letters move the cursor, which stops at the walls" {
  expect cursor_after("\x1b[A\x1b[C") == "f3" and cursor_after("kl") == "f3"
  expect cursor_after("\x1b[B\x1b[D") == "d5" and cursor_after("jh") == "d5"
  expect cursor_after("hhhhhhkkkkkk") == "a1" and cursor_after("lllllljjjjjj") == "i7"
}

test "space and Enter press pegs in turn, and the scores follow the film" {
  var terminal = Terminal {}
  expect shows(terminal.send(" "), [
    "+ Red 63 ● ● ● ● ● ● ● ● ●",
    "~ Blue 0 ■ ■ ■ ■ ■ ■ ■ ■ ■ ■",
    "Blue to play.",
  ])
  expect shows(terminal.send("llll\r"), ["+ Red 62", "~ Blue 1", "Neutral 0", "is 3 edges long"])
}

test "a square that's taken is refused, until the cursor moves on" {
  var terminal = Terminal {}
  expect shows(terminal.send("  "), ["There's already a peg at e4.", "Blue to play."])
  expect not terminal.send("h").contains("already")
}

// Returns the keys that press pegs in these squares, one after another.
fn keys_for(squares: [Int]) -> Text {
  squares.map(at => "hhhhhhhhkkkkkk{"l".repeat(at % 9)}{"j".repeat(at / 9)} ").join("")
}

const red_win: List<Int> = [27, 0, 28, 1, 29, 2, 30, 3, 31, 4, 32, 5, 33, 6, 34, 7, 35, 8, 40, 13]

test "the result is announced after the twentieth peg" {
  var terminal = Terminal {}
  expect shows(terminal.send(keys_for(red_win)), ["Red wins, 36 squares to 18!", "Neutral 9"])
  expect shows(terminal.send("j "), ["All the pegs are in."])
}

test "a draw is announced" {
  var terminal = Terminal {}
  mirrored = List.filled_by(20, peg => if peg % 2 == 0 { peg / 2 } else { 62 - peg / 2 })
  expect shows(terminal.send(keys_for(mirrored)), ["It's a draw"])
}
