// In a diagram, R and B are pegs, r and b are squares that they hold, and . is neutral.

// Presses the diagram's pegs, and checks the film's length and every square.
fn expect_settles(length: Int, diagram: Str) {
  letters = diagram.bytes.filter(letter => not letter.is_space())
  expect letters.size == square_count
  var film = Film.new()
  for square, letter in letters {
    if letter is 'R' | 'B' {
      film.press(square, if letter == 'R' { :red } else { :blue })
    }
  }

  expect film.length == length
  expect film.holders.map(holder => letter_of(holder)) == letters.lower_ascii()
}

table letter_of(holder: Color?) -> u8 {
  some(:red)  => 'r'
  some(:blue) => 'b'
  none        => '.'
}

test "an empty frame is neutral, and a lone peg holds all of it" {
  var film = Film.new()
  expect film.neutral_count() == 63 and film.length == 0
  film.press(grid.center, :red)
  expect film.score(:red) == 63 and film.neutral_count() == 0 and film.length == 0
}

test "the walls are free, so the peg by a wall gets the bubble" {
  expect_settles(3, """
    r r r r r r r r r
    r r r r r r r r r
    r r r r r r r r r
    r r r r R r r r B
    r r r r r r r r r
    r r r r r r r r r
    r r r r r r r r r
    """)
}

test "when either peg could get the bubble, the rest is neutral" {
  expect_settles(4, """
    . . . . . . . . .
    . . . . . . . . .
    . . . . . . . . .
    . . R . . . B . .
    . . . . . . . . .
    . . . . . . . . .
    . . . . . . . . .
    """)
}

test "a film across the frame can slide, and an intruder sits in a bubble" {
  expect_settles(11, """
    r r r . . . b b b
    r r R . . . B b b
    r r r . . . b b b
    r r R . . . B b b
    r B . . . . b b b
    r r R . . . B b b
    R r r . . . b b b
    """)
}

// The model knows nothing of threads or of the grid's tables. It tries both sides for one square
// after another, and keeps the least length for each way to color the latest square of each row.
fn least_length(pegs: Marks) -> Int {
  impossible = 1000
  var least = [0; 128]
  for column in 0..9 {
    for row in 0..7 {
      var next = [impossible; 128]
      for before, length in least {
        for side in 0..=1 {
          if pegs[row * 9 + column] is some(peg) and Int(peg) != side { continue }
          cuts_left = column > 0 and ((before >> row) & 1) != side
          cuts_above = row > 0 and ((before >> (row - 1)) & 1) != side
          after = (before & ~(1 << row)) | (side << row)
          next[after] = min(next[after], length + [cuts_left, cuts_above].count(cuts => cuts))
        }
      }

      least = next
    }
  }

  least.min() else panic("there are 128 ways")
}

// A square is held by a color if giving it to the rival would make the film longer.
fn holder_by_model(pegs: Marks, square: Square, length: Int) -> Color? {
  if pegs[square] is some(peg) { return peg }
  var with_red = copy pegs, with_blue = copy pegs
  with_red[square] = :red
  with_blue[square] = :blue
  if least_length(with_blue) > length { return :red }
  if least_length(with_red) > length { :blue } else { none }
}

fn expect_matches_model(film: Film) {
  length = least_length(film.pegs)
  expect film.length == length
  for square in 0..square_count {
    expect film.holders[square] == holder_by_model(film.pegs, square, length)
  }
}

// Makes a film from generated pegs, leaving out any whose square is taken.
pub fn film_of(pegs: [(Square, Color)]) -> Film {
  var film = Film.new()
  for (square, color) in pegs {
    if film.pegs[square] is none { film.press(square, color) }
  }

  film
}

test "any pegs in any order settle as the model says" (pegs: List<(Square, Color)>) {
  expect_matches_model(film_of(pegs))
}

test "a full checkerboard has film on every edge" {
  var film = Film.new()
  for square in 0..square_count {
    film.press(square, if square % 2 == 0 { :red } else { :blue })
  }

  expect film.length == 110 and film.holders == film.pegs
}
