// These tests run the real main on a fake terminal. Time is simulated, so waiting takes no time.
import clock { FakeRandom }
import sim
import sockets { FakeSignals }
import system { FakeEnv, FakeLog, FakeStdin, FakeStdout }
import tasks
import unix { FakeTerminal }
import extra/tui
import ./model { Key }

with Env = FakeEnv.new(),
  Log = FakeLog.new(),
  Signals = FakeSignals.new(),
  Stdin = FakeStdin { input: [], stays_open: true },
  Stdout, Console = FakeStdout.new(),
  Terminal = FakeTerminal.new()

test "q quits, and the terminal is put back" {
  // If the q were lost, the program would rightly keep running.
  run_as_written()
  Stdin.after(1s, "f")
  Stdin.after(2s, "q")
  expect main() == 0 and Terminal.mode is :normal
  expect Stdout.out.contains("Soap Film")
}

// Lets the easy computer open a game, and returns all that the program drew.
fn output_of_opening(seed: u64) -> Text {
  with Random = FakeRandom { seed },
      Stdin = FakeStdin { input: [], stays_open: true },
      Stdout, Console = FakeStdout.new() {
    Stdin.after(1s, "c1")
    Stdin.after(5s, "q")
    expect main() == 0
    Stdout.out.utf8_lossy()
  }
}

test "the computer's games differ from one run of the program to the next" {
  run_as_written()
  expect output_of_opening(1) == output_of_opening(1)
  expect output_of_opening(1) != output_of_opening(2)
}

// Types each burst of keys a second after the last, and returns the text that's then on the screen.
fn screen_after(bursts: [Str]) -> Text {
  with Stdin = FakeStdin { input: [], stays_open: true }, Stdout, Console = FakeStdout.new() {
    for at, keys in bursts { Stdin.after(1s * (at + 1), keys) }
    Stdin.after(1s * (bursts.size + 1), "\x03")
    expect main() == 130

    leave_full_screen = "\x1b[?1049l"
    var screen = tui.Pane.new(80, 24, 0)
    _ = screen.push(Stdout.out.cut_bytes(leave_full_screen).0)
    screen.frame(0).text()
  }
}

test "Esc opens the menu, even if the next key arrives along with it" {
  run_as_written()
  expect screen_after(["f ", each("\x1b", "\x1bc")]).contains("Back to the game")
}

test "Backspace takes back a peg on a terminal that sends it as Ctrl-H" {
  run_as_written()
  expect screen_after(["f ", "\x08"]).contains("Red to play.")
}

test "q quits from the menu too" {
  run_as_written()
  Stdin.after(1s, "q")
  expect main() == 0 and Terminal.mode is :normal
}

test "q and y quit a game that's under way" {
  run_as_written()
  Stdin.after(1s, "f qy")
  expect main() == 0 and Terminal.mode is :normal
}

test "Ctrl-C isn't a success, and never asks or waits for an answer" {
  run_as_written()
  Stdin.after(1s, each("\x03", "f \x03", "f q\x03"))
  expect main() == 130
}

test "the terminal is put back after SIGTERM" {
  run_as_written()  // If the signal were lost, the program would rightly keep running.
  Signals.after(1s, :term)
  _ = main()
  expect Terminal.mode is :normal and Signals.exit_signal == :term
}

test "it says so if there's no terminal" {
  Terminal.attached = false
  expect main() == 1 and Log.lines.any(line => line.contains("can't use the terminal"))
}

test "--help prints the usage, and exits with 0" {
  Env.arguments = ["--help"]

  // The program quits without returning from main, which would end the test too, but for the task.
  tasks.each_index(1, _ => { _ = main() })
  expect tasks.Exit.quit(0) called and Stdout.out.starts_with("usage: soap-film")
}

test "an operand is refused" {
  Env.arguments = ["extra"]
  expect main() == 2 and Stdout.out.is_empty()
  expect Log.lines.any(line => line.contains("it doesn't take any operands"))
}

fn pegs_played(app: App) -> Int { app.sitting?.contest.game.pegs_played else 0 }

// Types keys at these times into the real event loop, and returns the state at `end`.
// Computing takes no simulated time, so each of the computer's pegs holds the loop up by a sleep.
fn after_typing(bursts: [(Duration, Text)], thinking: Duration, end: Duration) -> App {
  with Stdin = FakeStdin { input: [], stays_open: true }, Stdout, Console = FakeStdout.new() {
    for (time, keys) in bursts { Stdin.after(time, keys) }
    Stdin.after(end, "\x03")
    var app = App.new(1)
    _ = terminal.full_screen(time_to_stop, screen => with ScreenIo = screen.io() {
      ui.run(edit app, (edit draft, edit provider) => with ui.View = edit provider {
        (level, pegs) = (draft.sitting?.computer_to_play(), pegs_played(draft))
        view.show(edit draft)
        if level is not none and pegs_played(draft) > pegs { _ = tasks.sleep(thinking) }
      })
    })

    // Whether a flash has ended depends on when the board was left, which differs between runs.
    if edit app.sitting is some(sitting) { sitting.swung.clear() }
    app
  }
}

// After each of these the computer is to play, and the cursor is on a square that it leaves free.
table Opening | keys: Text | pegs: Int {
  as_red      | "1 l"      | 1
  as_blue     | "c1"       | 0
  swapped     | "t1c"      | 0
}

const pause = 900ms

type Milliseconds = Int where 2 <= it <= 5000

// f is left out, since it would start a game with no computer in it.
type Burst = List<Key> where it.size <= 8 and not it.has(:f)

test "a peg key pressed while the computer thinks does nothing, and no other key is lost" (
  opening: Opening,
  milliseconds: Milliseconds,
  keys: Burst,
) {
  run_as_written()
  sim.set_max_delay(0ms)  // The keys are timed to the millisecond.
  thinking = 1ms * milliseconds
  appears = pause + thinking
  typed = (keys + [each(Key.space, Key.enter)]).map(key => key.typed).join("")
  early = after_typing([(0s, opening.keys), (pause + 1ms, typed)], thinking, appears + 800ms)

  // The same comes of waiting for the reply, and pressing a key with no meaning for each peg key.
  harmless = typed.replace(" ", "x").replace("\r", "x")
  patient =
    after_typing([(0s, opening.keys), (appears + 200ms, harmless)], thinking, appears + 800ms)
  expect early.sitting == patient.sitting
  expect early.is_menu_open == patient.is_menu_open and early.question == patient.question
}

test "a peg key works 0.2 s after the computer's peg appears, however long it thought" (
  opening: Opening,
  milliseconds: Milliseconds,
) {
  run_as_written()
  sim.set_max_delay(0ms)  // The keys are timed to the millisecond.
  thinking = 1ms * milliseconds
  appears = pause + thinking
  (leave, come_back) = each<(Text, Text)>(("", " "), ("m", "b\r"))
  app = after_typing(
    [(0s, opening.keys), (appears + 1ms, leave), (appears + 200ms, come_back)],
    thinking,
    appears + 800ms,
  )

  expect pegs_played(app) == opening.pegs + 2
}
