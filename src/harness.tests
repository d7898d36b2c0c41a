// The helpers for every test of the interface.
//
// A test starts a Pair, plays it with `press`, `play` and `wait`, and reads its screen with
// `expect_shown`. A Pair compares the interface with src/model.tests after each step.
//
// The model doesn't know raw bytes, exact times or other window sizes. For those, use the methods
// of `pair.terminal`. They leave the model behind, so if they change the game, keep to them.
import random
import extra/term_ui as ui
import extra/tui { Frame }
import ./app { App, Sitting }
import ./computer_turn { lock_time, pause_time }
import ./film { Color }
import ./game { Game }
import ./grid { Square }
import ./model { Key, Model, replay }
import ./picture { Accents, frame_of, look_of, styles_of }
import ./view

// The real interface, in the smallest window that's meant to show everything.
pub data Terminal {
  app: App = App.new(1),
  session: ui.Session = ui.Session.new((80, 22)),
  // What was last painted.
  frame: Frame = Frame.new((0, 0)),
}

// The real interface and the model, which are given the same keys and compared after each step.
pub data Pair { terminal: Terminal, model: Model = Model {} }

pub table Opponent | keys: List<Key> {
  friend           | [:f]
  blue_computer    | [:one]
  red_computer     | [:c, :one]
}

pub type Stage = single_game | first_game | second_game

// ## Starting

// Starts the program afresh, and presses these keys.
pub fn afresh(keys: [Key]) -> Pair {
  var pair = Pair { terminal: Terminal {} }
  pair.press(keys)
  pair
}

// Returns a game in which this many pegs are in, from none to all twenty.
pub fn after_random_pegs(
  opponent: Opponent,
  pegs: Int,
  seed: u64,
  stage: Stage = :single_game,
) -> Pair {
  var pair = Pair { terminal: Terminal { app: App.new(seed) } }, rng = random.new(seed)
  if stage is not :single_game { pair.press([:t]) }
  pair.press(opponent.keys)
  if stage is :second_game {
    pair.play_until(20, edit rng)
    pair.press([:n])
  }

  pair.play_until(pegs, edit rng)
  pair
}

// Returns a match between friends in which this was game 1, and game 2 has just started.
pub fn second_game_after(first: [Square]) -> Pair {
  var pair = afresh([:t, :f])
  pair.play(first)
  pair.press([:n])
  pair
}

// ## Playing

pub fn Pair.press(edit self, keys: [Key]) {
  for key in keys {
    @terminal.session.send_keys(key.typed)
    @model.press(key)
  }

  @terminal.paint()
  @expect_alike()
}

// An Esc always counts. A key that arrives along with it doesn't, unless it's another Esc, since
// the two look just like Alt and that key.
pub fn Pair.press_right_after_escape(edit self, key: Key) {
  @terminal.send("{Key.escape.typed}{key.typed}")
  @model.press(:escape)
  if key is :escape { @model.press(key) }
  @expect_alike()
}

pub fn Pair.move_to(edit self, square: Square) {
  right = square % 9 - @model.column
  down = square / 9 - @model.row
  across = List.filled(right.abs(), if right > 0 { Key.l } else { Key.h })
  @press(across + List.filled(down.abs(), if down > 0 { Key.j } else { Key.k }))
}

pub fn Pair.play(edit self, squares: [Square]) {
  for square in squares {
    @move_to(square)
    @press([:space])
  }
}

// People press their pegs in random squares.
fn Pair.play_until(edit self, pegs: Int, edit rng: random.Rng) {
  while @model.squares.size < pegs {
    if @model.is_reply_due() { @wait() } else { @play([rng.below(63)]) }
  }
}

pub fn Pair.finish_game(edit self) {
  var rng = random.new(1)
  @play_until(20, edit rng)
}

// Waits out the computer's pause and the lock on the peg keys. The model says whether the computer
// has to reply, and leaves the square to it. After a hasty wait, the next key comes just as the
// reply appears, while the lock is still on.
pub fn Pair.wait(edit self, is_hasty: Bool = false) {
  if @model.has_quit { return }
  for time in [1ms, pause_time - 1ms] { @terminal.advance(time) }
  if not is_hasty {
    for time in [1ms, lock_time] { @terminal.advance(time) }
  }

  @model.is_reply_new = is_hasty and @model.is_reply_due()
  if @model.is_on_board() { @model.is_flashing = false }
  if @model.is_reply_due() {
    @model.add_peg(@terminal.game().last_peg else panic("there was no reply"))
  }

  @expect_alike()
}

// Presses each key in a copy of this pair, and waits.
pub fn Pair.try_each_key(self) {
  for key in Key.all {
    var pair = Pair { terminal: Terminal { app: @terminal.app }, model: @model }
    pair.press([key])
    pair.wait()
  }
}

// ## Checking

// The screen has each of these phrases and none of the others, however its words are spaced.
pub fn Pair.expect_shown(self, phrases: [Str], but_not: [Str] = []) {
  words = single_spaced(@terminal.text())
  for phrase in phrases { expect words.contains(phrase) }
  for phrase in but_not { expect not words.contains(phrase) }
}

pub fn Pair.expect_ignored(edit self, key: Key) {
  before = @terminal.app
  screen = @terminal.text()
  @press([key])
  expect @terminal.app.sitting == before.sitting and @terminal.text() == screen
}

pub fn Pair.expect_alike(self) {
  screen = @terminal.text()
  expect @terminal.session.has_quit() == @model.has_quit
  if @model.has_quit { return }
  expect @terminal.app.is_menu_open == @model.is_menu_open
  expect @terminal.app.chosen_color == @model.chosen_color
  expect @terminal.app.is_match_chosen == @model.is_match_chosen
  expect (@terminal.app.sitting is not none) == @model.has_game
  if @model.asked_about is not none {
    expect single_spaced(screen) == "The Soap Film Border {@model.question()}"
  } else if @model.is_menu_open {
    expect single_spaced(screen).ends_with(@model.menu_choices())
  }

  sitting = @terminal.app.sitting else return
  expect sitting.contest.game == replay(@model.squares)
  computer = sitting.computer.map(seat => (sitting.contest.color_of(seat.player), seat.level))
  expect computer == @model.computer
  expect sitting.cursor == @model.cursor() and sitting.is_previewing == @model.is_previewing
  if not @model.is_on_board() { return }
  expect_board_and_panel(screen, @model)
  expect bright_squares(@terminal.frame) == @model.flashing()
}

fn bright_squares(frame: Frame) -> List<Square> {
  holders: List<Color?> = [:red, :blue, none]
  bright = holders.map(holder => tui.Color.numbered(look_of(holder).flash))
  styles = styles_of(frame)
  List.filled_by(63, square => Square(square)).filter(square => {
    (x, y) = picture.middle_of(square)
    bright.has(styles[3 + y][2 + x].background)
  })
}

// Compares all that's below the title. The picture has tests of its own.
fn expect_board_and_panel(screen: Str, model: Model) {
  accents = Accents { cursor: model.shown_cursor(), last_peg: model.squares.last() }
  drawn = frame_of(model.shown_film(), accents)

  var panel = ""
  lines = screen.lines()
  for row, expected in drawn.text().lines() {
    cells = lines[3 + row].char_list().map(cell => "{cell}")
    expect cells.first_items(2 + picture.width).join("").trim_end() == "  {expected}".trim_end()
    panel.add(cells.last_items(max(cells.size - 2 - picture.width, 0)).join("") + " ")
  }

  expect single_spaced(panel) == single_spaced(model.panel())
  expect single_spaced(lines[3 + picture.height..].join(" ")) == model.footer()
}

pub fn single_spaced(text: Str) -> Text { text.words().list().join(" ") }

// ## The terminal by itself

// Types these bytes. No frame is painted during `after`, so they're read along with any timer that
// ran out then.
pub fn Terminal.send(edit self, bytes: Str, after: Duration = 0s) {
  @session.advance(after)
  @session.send_keys(bytes)
  @paint()
}

pub fn Terminal.advance(edit self, time: Duration) {
  @session.advance(time)
  @paint()
}

pub fn Terminal.resize(edit self, size: (Int, Int)) {
  @session.resize(size)
  @paint()
}

fn Terminal.paint(edit self) {
  @frame = @session.render((edit provider) => with ui.View = edit provider { view.show(edit @app) })
}

pub fn Terminal.text(self) -> Text { @frame.text() }

pub fn Terminal.sitting(self) -> Sitting { @app.sitting else panic("no game has started") }

pub fn Terminal.game(self) -> Game { @sitting().contest.game }
