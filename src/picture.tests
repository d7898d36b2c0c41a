import colors { ColorSupport }
import ./film { film_of }

pub fn frame_of(film: Film, accents: Accents = Accents {}) -> Frame {
  var frame = Frame.new((width, height))
  draw(edit frame, film, accents)
  frame
}

fn painted(film: Film, accents: Accents = Accents {}) -> Text { frame_of(film, accents).text() }

// Returns the style of each cell, row by row.
pub fn styles_of(frame: Frame) -> List<List<Style>> {
  frame.runs().map(row => row.flat_map(run => List.filled(run.text.char_count(), run.style)))
}

fn film_with(red: [Square], blue: [Square]) -> Film {
  var film = Film.new()
  for square in red { film.press(square, :red) }
  for square in blue { film.press(square, :blue) }
  film
}

test "film is solid between rivals, and dashed beside neutral squares" {
  film = film_with([11, 29, 47, 54], [15, 33, 37, 51])
  expect painted(film, Accents { cursor: 0, last_peg: 37 }).trim_end() == """
        a   b   c   d   e   f   g   h   i
      ╔═══════════════════════════════════╗
    1 ║[+]  +   + ╎ ·   ·   · ╎ ~   ~   ~ ║
      ║           ╎           ╎           ║
    2 ║ +   +   ● ╎ ·   ·   · ╎ ■   ~   ~ ║
      ║           ╎           ╎           ║
    3 ║ +   +   + ╎ ·   ·   · ╎ ~   ~   ~ ║
      ║           ╎           ╎           ║
    4 ║ +   +   ● ╎ ·   ·   · ╎ ■   ~   ~ ║
      ║   ┏━━━┭╌╌╌╯           ╎           ║
    5 ║ + ┃(■)╎ ·   ·   ·   · ╎ ~   ~   ~ ║
      ║   ┗━━━┵╌╌╌╮           ╎           ║
    6 ║ +   +   ● ╎ ·   ·   · ╎ ■   ~   ~ ║
      ║           ╎           ╎           ║
    7 ║ ●   +   + ╎ ·   ·   · ╎ ~   ~   ~ ║
      ╚═══════════════════════════════════╝
    """
}

fn cells_of(picture: Str) -> List<List<Char>> { picture.lines().map(line => line.char_list()) }

fn place_of(square: Int) -> (Int, Int) { (4 + square % 9 * 4, 2 + square / 9 * 2) }

table film_between(one: Color?, other: Color?) -> Stroke {
  some(:red)  | some(:blue) => :certain
  some(:blue) | some(:red)  => :certain
  some(_)     | none        => :tied
  none        | some(_)     => :tied
  _           | _           => :blank
}

// The characters with a light line and with a heavy line toward each side, by their Unicode names.
table Arm | light: Str                       | heavy: Str {
  up      | "│└┕┘┙├┝┟┢┤┥┧┪┴┵┶┷┼┽┾┿╁╅╆╈╎╯╰╵╽" | "┃┖┗┚┛┞┠┡┣┦┨┩┫┸┹┺┻╀╂╃╄╇╉╊╋╹╿"
  down    | "│┌┍┐┑├┝┞┡┤┥┦┩┬┭┮┯┼┽┾┿╀╃╄╇╎╭╮╷╿" | "┃┎┏┒┓┟┠┢┣┧┨┪┫┰┱┲┳╁╂╅╆╈╉╊╋╻╽"
  left    | "─┐┒┘┚┤┦┧┨┬┮┰┲┴┶┸┺┼┾╀╁╂╄╆╊╌╮╯╴╼" | "━┑┓┙┛┥┩┪┫┭┯┱┳┵┷┹┻┽┿╃╅╇╈╉╋╸╾"
  right   | "─┌┎└┖├┞┟┠┬┭┰┱┴┵┸┹┼┽╀╁╂╃╅╉╌╭╰╶╾" | "━┍┏┕┗┝┡┢┣┮┯┲┳┶┷┺┻┾┿╄╆╇╈╊╋╺╼"
}

fn arms_of(joint: Char) -> List<Stroke> {
  Arm.all.map(arm => {
    if arm.heavy.contains("{joint}") { return Stroke.certain }
    if arm.light.contains("{joint}") { Stroke.tied } else { Stroke.blank }
  })
}

test "each joint in the table has the arms that its position stands for" {
  expect joints.size == 81
  for at, joint in joints {
    expect arms_of(joint).map(stroke => Int(stroke)) == [at / 27, at / 9 % 3, at / 3 % 3, at % 3]
  }
}

test "each joint continues the four gutters around it" (pegs: List<(Square, Color)>) {
  film = film_of(pegs)
  cells = cells_of(painted(film))
  for square in 0..54 {
    if square % 9 == 8 { continue }
    (x, y) = place_of(square)
    (top_left, top_right) = (film.holders[square], film.holders[square + 1])
    (bottom_left, bottom_right) = (film.holders[square + 9], film.holders[square + 10])
    expect arms_of(cells[y + 1][x + 2]) == [
      film_between(top_left, top_right),
      film_between(bottom_left, bottom_right),
      film_between(top_left, bottom_left),
      film_between(top_right, bottom_right),
    ]
  }
}

test "the screen shows each peg and holder, and the right kind of film where two holders differ" (
  pegs: List<(Square, Color)>,
) {
  film = film_of(pegs)
  cells = cells_of(painted(film))
  for square, holder in film.holders {
    (x, y) = place_of(square)
    expect cells[y][x] == match (film.pegs[square], holder) {
      (some(:red), _) => '●'
      (some(:blue), _) => '■'
      (none, some(:red)) => '+'
      (none, some(:blue)) => '~'
      (none, none) => '·'
    }

    if square % 9 < 8 {
      expect cells[y][x + 2] == match film_between(holder, film.holders[square + 1]) {
        :blank => ' '
        :tied => '╎'
        :certain => '┃'
      }
    }

    if square < 54 {
      expect cells[y + 1][x - 1..x + 2] == match film_between(holder, film.holders[square + 9]) {
        :blank => [' '; 3]
        :tied => ['╌'; 3]
        :certain => ['━'; 3]
      }
    }
  }
}

test "the cursor and the last peg are marked in their own squares, and the cursor is on top" (
  cursor: Square?,
  last_peg: Square?,
) {
  cells = cells_of(painted(Film.new(), Accents { cursor, last_peg }))
  for square in 0..63 {
    (x, y) = place_of(square)
    brackets = "{cells[y][x - 1]}{cells[y][x + 1]}"
    expect brackets
      == if cursor == square { "[]" } else if last_peg == square { "()" } else { "  " }
  }
}

test "each square has its holder's colors" (pegs: List<(Square, Color)>) {
  film = film_of(pegs)
  styles = styles_of(frame_of(film))
  for square, holder in film.holders {
    (x, y) = place_of(square)
    expect styles[y][x].color == :numbered(look_of(holder).ink)
    expect styles[y][x].background == :numbered(look_of(holder).wash)
  }
}

test "a flashing square is brighter than the rest of its region" {
  frame = frame_of(film_with([0], []), Accents { flashing: [1] })
  bright = frame.runs()[2].filter(run => run.style.background == :numbered(look_of(:red).flash))
  expect bright.map(run => run.text).join("") == " + "
}

test "red, blue and neutral share no color" {
  looks = [look_of(:red), look_of(:blue), look_of(none)]
  var colors = Set<u8>()
  for look in looks { colors.extend([look.ink, look.wash, look.flash]) }
  expect colors.size == 9
}

test "nothing on a board covers the walls or the labels" (
  pegs: List<(Square, Color)>,
  accents: Accents,
) {
  picture = painted(film_of(pegs), accents)
  lines = picture.lines()
  wall = "═".repeat(35)
  expect lines[0] == "    a   b   c   d   e   f   g   h   i"
  expect lines[1] == "  ╔{wall}╗" and lines[15] == "  ╚{wall}╝"
  for y in 2..15 {
    label = if y % 2 == 0 { "{y / 2}" } else { " " }
    expect lines[y].starts_with("{label} ║") and lines[y].ends_with("║")
  }
}

// Returns the style of each cell, as a terminal with these colors is told to show it.
fn styles_shown(film: Film, accents: Accents, palette: ColorSupport) -> List<List<Style>> {
  var display = tui.Display.new(tui.Modes { palette }), terminal = tui.Pane.new(width, height, 0)
  _ = terminal.push(display.draw(frame_of(film, accents)))
  styles_of(terminal.frame(0))
}

test "with 16 colors, a square that Red wins flashes" {
  film = film_with([31], [])
  (x, y) = place_of(0)
  during = styles_shown(film, Accents { flashing: [0] }, :ansi16)
  expect during[y][x].background != styles_shown(film, Accents {}, :ansi16)[y][x].background
}

test "with any palette, a flash changes each square's background, and nothing on it is hidden" (
  pegs: List<(Square, Color)>,
  cursor: Square?,
  last_peg: Square?,
) {
  palette = each<ColorSupport>(:ansi16, :ansi256, :true_color)
  film = film_of(pegs)
  flashing = List.filled_by(63, square => Square(square))
  during = styles_shown(film, Accents { cursor, last_peg, flashing }, palette)
  afterwards = styles_shown(film, Accents { cursor, last_peg }, palette)
  for square in 0..63 {
    (middle, y) = place_of(square)
    for x in middle - 1..=middle + 1 {
      expect during[y][x].background != afterwards[y][x].background
      for style in [during[y][x], afterwards[y][x]] { expect style.color != style.background }
    }
  }
}
