// A Session runs the view with no terminal.
import ./grid

type Terminal { app: App = App.new(), session: ui.Session = ui.Session.new((80, 24)) }

// Types these keys, and returns the text on the screen.
fn Terminal.send(edit self, keys: Str) -> Text {
  @session.send_keys(keys)
  @session.render((edit provider) => with ui.View = edit provider { show(edit @app) }).text()
}

fn cursor_after(keys: Str) -> Text {
  var terminal = Terminal {}
  _ = terminal.send(keys)
  grid.square_name(terminal.app.cursor)
}

test "the cursor starts in the center" {
  var terminal = Terminal {}
  expect terminal.send("").contains("4 ║ ·   ·   ·   ·  [·]  ·   ·   ·   · ║")
}

test "arrows and letters move the cursor, which stops at the walls" {
  expect cursor_after("\x1b[A\x1b[C") == "f3" and cursor_after("kl") == "f3"
  expect cursor_after("\x1b[B\x1b[D") == "d5" and cursor_after("jh") == "d5"
  expect cursor_after("hhhhhhkkkkkk") == "a1" and cursor_after("lllllljjjjjj") == "i7"
}
