fn painted(film: Film, accents: Accents = Accents {}) -> Text {
  var frame = Frame.new((width, height))
  draw(edit frame, film, accents)
  frame.text()
}

fn film_with(red: [Square], blue: [Square]) -> Film {
  var film = Film.new()
  for square in red { film.press(square, :red) }
  for square in blue { film.press(square, :blue) }
  film
}

test "film is solid between rivals, and dashed beside neutral squares" {
  film = film_with([11, 29, 47, 54], [15, 33, 37, 51])
  expect painted(film, Accents { cursor: 0, last_peg: 37 }).trim_end() == """
        a   b   c   d   e   f   g   h   i
      ╔═══════════════════════════════════╗
    1 ║[+]  +   + ╎ ·   ·   · ╎ ~   ~   ~ ║
      ║           ╎           ╎           ║
    2 ║ +   +   ● ╎ ·   ·   · ╎ ■   ~   ~ ║
      ║           ╎           ╎           ║
    3 ║ +   +   + ╎ ·   ·   · ╎ ~   ~   ~ ║
      ║           ╎           ╎           ║
    4 ║ +   +   ● ╎ ·   ·   · ╎ ■   ~   ~ ║
      ║   ┏━━━┭╌╌╌╯           ╎           ║
    5 ║ + ┃(■)╎ ·   ·   ·   · ╎ ~   ~   ~ ║
      ║   ┗━━━┵╌╌╌╮           ╎           ║
    6 ║ +   +   ● ╎ ·   ·   · ╎ ■   ~   ~ ║
      ║           ╎           ╎           ║
    7 ║ ●   +   + ╎ ·   ·   · ╎ ~   ~   ~ ║
      ╚═══════════════════════════════════╝
    """
}

test "the screen shows each peg and holder, and film just where two holders differ" (
  pegs: List<(Square, Color)>,
) {
  var film = Film.new()
  for (square, color) in pegs {
    if film.pegs[square] is none { film.press(square, color) }
  }

  cells = painted(film).lines().map(line => line.char_list())
  for square, holder in film.holders {
    (x, y) = (4 + square % 9 * 4, 2 + square / 9 * 2)
    expect cells[y][x] == match (film.pegs[square], holder) {
      (some(:red), _) => '●'
      (some(:blue), _) => '■'
      (none, some(:red)) => '+'
      (none, some(:blue)) => '~'
      (none, none) => '·'
    }

    if square % 9 < 8 {
      expect (cells[y][x + 2] == ' ') == (holder == film.holders[square + 1])
    }

    if square < 54 {
      expect (cells[y + 1][x] == ' ') == (holder == film.holders[square + 9])
    }
  }
}

test "a flashing square is brighter than the rest of its region" {
  var frame = Frame.new((width, height))
  draw(edit frame, film_with([0], []), Accents { flashing: [1] })
  bright = frame.runs()[2].filter(run => run.style.background == :numbered(look_of(:red).flash))
  expect bright.map(run => run.text).join("") == " + "
}
