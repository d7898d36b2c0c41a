// The pegs in the frame, and where the film settles between them.
//
// The shortest film is a minimum cut, so it's found by a maximum flow. Think of threads that run
// from red pegs to blue ones, with no two crossing the same edge. A film has to cut every thread,
// so once no more can be added, there are as many threads as the shortest film has edges. A color
// then holds the squares to which it could still lead a new thread.
import ./grid { Exit, Square, edge_count, square_count }

pub type Color = red | blue

pub table Color.rival(self) -> Color {
  :red  => :blue
  :blue => :red
}

// For each square, a color or none.
pub type Marks = [Color?; square_count]

// For each edge, 1 if a thread crosses from its first square to its second on the way from red to
// blue, -1 if one crosses the other way, and otherwise 0.
type Threads = [i8; edge_count]

type Reached = [Bool; square_count]

pub type Film {
  pub readonly pegs: Marks = [none; square_count],
  // Who holds each square. A neutral square has none.
  pub readonly holders: Marks = [none; square_count],
  // The film's length, in grid edges.
  pub readonly length: Int = 0,
  // A new peg leaves these valid, so settling again only has to add a few.
  threads: Threads = [0; edge_count],
}

pub fn Film.new() -> Film { Film {} }

// Adds a peg, and lets the film settle.
pub fn Film.press(edit self, square: Square, color: Color) {
  require @pegs[square] is none

  @pegs[square] = color
  red = find_territory(@pegs, :red, edit @threads, edit @length)
  blue = find_territory(@pegs, :blue, edit @threads, edit @length)
  for at in 0..square_count {
    @holders[at] = if red[at] { :red } else if blue[at] { :blue } else { none }
  }
}

pub fn Film.score(self, color: Color) -> Int { @holders.count(holder => holder == color) }

pub fn Film.neutral_count(self) -> Int { @holders.count(holder => holder is none) }

// Adds threads until no more fit, and returns the squares that this color can still reach.
fn find_territory(pegs: Marks, color: Color, edit threads: Threads, edit length: Int) -> Reached {
  loop {
    var reached = [false; square_count]
    if not add_thread(pegs, color, edit threads, edit reached) { return reached }
    length += 1
  }
}

// Tries to lead one more thread from any peg of this color to a rival's.
fn add_thread(pegs: Marks, color: Color, edit threads: Threads, edit reached: Reached) -> Bool {
  for square in 0..square_count {
    if pegs[square] != color or reached[square] { continue }
    if lead_thread(pegs, color, square, edit threads, edit reached) { return true }
  }

  false
}

// Searches depth first for a rival peg, and lays the thread on the way back.
fn lead_thread(
  pegs: Marks,
  color: Color,
  from: Square,
  edit threads: Threads,
  edit reached: Reached,
) -> Bool {
  if pegs[from] == color.rival() { return true }
  reached[from] = true
  for exit in grid.exits[from] {
    // Crossing against another thread cancels both there, and they swap their tails.
    step = heading(color, exit)
    if reached[exit.to] or threads[exit.edge] == step { continue }
    if lead_thread(pegs, color, exit.to, edit threads, edit reached) {
      threads[exit.edge] += step
      return true
    }
  }

  false
}

// Threads run from red to blue, so blue lays them backward.
fn heading(color: Color, exit: Exit) -> i8 {
  if color is :red { exit.direction } else { -exit.direction }
}
