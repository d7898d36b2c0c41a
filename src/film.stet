// The pegs in the frame, and where the film settles between them.
//
// The shortest film is a minimum cut, so it's found by a maximum flow. Think of threads that run
// from red pegs to blue ones, with no two crossing the same edge. A film has to cut every thread,
// so once no more can be added, there are as many threads as the shortest film has edges. A color
// then holds the squares to which it could still lead a new thread.
must only panic explicitly

import ./grid { EdgeId, Exit, Square, edge_count, edges, exits, square_count }

part proofs/film

pub type Color = red | blue

pub table Color.rival(self) -> Color {
  :red  => :blue
  :blue => :red
}

// For each square, a color or none.
pub type Marks = [Color?; square_count]

// For each edge, 1 if a thread crosses from its first square to its second on the way from red to
// blue, -1 if one crosses the other way, and otherwise 0.
type Crossing = i8 where -1 <= it <= 1
type Threads = [Crossing; edge_count]

type Reached = [Bool; square_count]

// The claims describe a film by the side on which it puts each square. It runs along each edge
// whose two squares are on different sides.
spec fn is_cut(sides: [Color], id: Int) -> Bool {
  0 <= id < edge_count and sides.get(edges[id].first) != sides.get(edges[id].second)
}

pub spec fn length_of(sides: [Color]) -> Int {
  range_list(0, edge_count).count(id => is_cut(sides, id))
}

// Each peg is on its own color's side, so no region has rival pegs.
pub spec fn separates(sides: [Color], pegs: Marks) -> Bool {
  sides.size == square_count
    and every at in 0..square_count { pegs[at] is none or pegs[at] == sides[at] }
}

// The film that gives every neutral square to one color.
pub spec fn favoring(color: Color, holders: Marks) -> [Color] {
  holders.map(holder => holder else color)
}

pub type Film {
  pub readonly pegs: Marks = [none; square_count],
  // Who holds each square. A neutral square has none.
  pub readonly holders: Marks = [none; square_count],
  // The film's length, in grid edges.
  pub readonly length: Int = 0,
  // A new peg leaves these valid, so settling again only has to add a few.
  threads: Threads = [0; edge_count],
}
  // No film that separates the pegs is shorter.
  claim every sides: List<Color> {
    if separates(sides, @pegs) { length_of(sides) >= @length }
  }
  // The neutral squares can all go to red, or all to blue. Both films separate the pegs, and both
  // have just this length.
  claim every color: Color {
    separates(favoring(color, @holders), @pegs) and length_of(favoring(color, @holders)) == @length
  }
  // A square that's held is on its holder's side of every shortest film.
  claim every sides: List<Color> {
    if separates(sides, @pegs) and length_of(sides) == @length {
      every at in 0..square_count { @holders[at] is none or @holders[at] == sides[at] }
    }
  }
  // A peg never stands in a neutral square, or in its rival's.
  claim every at in 0..square_count { @pegs[at] is none or @holders[at] == @pegs[at] }
  claim carries(@threads, @pegs, @length)

pub fn Film.new() -> Film {
  claim every peg in result.pegs { peg is none }

  proof empty_frame_is_settled([none; square_count], [0; edge_count])
  Film {}
}

// Adds a peg, and lets the film settle.
pub fn Film.press(edit self, square: Square, color: Color) {
  require @pegs[square] is none
  claim @pegs[..] == (old @pegs).with_item_at(square, color)
  claim terminates

  @pegs[square] = color

  // A new peg only rules films out, which is why the old threads are still valid.
  prove every sides: List<Color> {
    if separates(sides, @pegs) { separates(sides, old @pegs) }
  }

  red = find_territory(@pegs, :red, edit @threads, edit @length)
  spec red_length = @length
  blue = find_territory(@pegs, :blue, edit @threads, edit @length)
  @holders = holders_of(red, blue)
  proof territories_agree(@pegs, red, red_length, blue, @length, @holders)
}

fn holders_of(red: Reached, blue: Reached) -> Marks {
  claim every at in 0..square_count {
    result[at] == if red[at] { some(Color.red) } else if blue[at] { some(Color.blue) } else { none }
  }

  var holders: Marks = [none; square_count]
  for at in 0..square_count {
    holders[at] = if red[at] { :red } else if blue[at] { :blue } else { none }
  }

  holders
}

pub fn Film.score(self, color: Color) -> Int {
  // Each square is counted once: for one color, or as neutral.
  claim result + @holders.count(holder => holder == color.rival()) + @neutral_count()
    == square_count

  @holders.count(holder => holder == color)
}

pub fn Film.neutral_count(self) -> Int { @holders.count(holder => holder is none) }

// Adds threads until no more fit, and returns the squares that this color can still reach.
fn find_territory(pegs: Marks, color: Color, edit threads: Threads, edit length: Int) -> Reached {
  proved require carries(threads, pegs, length)
  claim carries(threads, pegs, length)
  claim is_territory(result, color, pegs, length)

  loop {
    decreases edge_count - length

    proof threads_are_few(threads, pegs, length)

    var reached = [false; square_count]
    if not add_thread(pegs, color, edit threads, edit reached) {
      proof dead_end_is_territory(pegs, color, threads, length, reached)
      return reached
    }

    length += 1
  }
}

// Tries to lead one more thread from any peg of this color to a rival's.
fn add_thread(pegs: Marks, color: Color, edit threads: Threads, edit reached: Reached) -> Bool {
  proved require every at in 0..square_count { not reached[at] }
  claim if result {
    every sides: List<Color> {
      if separates(sides, pegs) {
        net_crossings(threads, sides) == net_crossings(old threads, sides) + 1
      }
    }
  }

  claim if not result { threads == old threads }
  claim if not result {
    every at in 0..square_count {
      if pegs[at] == color { reached[at] }
    }
  }

  claim if not result {
    every at in 0..square_count {
      if reached[at] { is_dead_end(at, pegs, color, threads, reached) }
    }
  }

  claim if not result {
    every sides: List<Color> {
      if separates(sides, pegs) and is_taut(threads, sides) {
        every at in 0..square_count {
          if reached[at] { sides[at] == color }
        }
      }
    }
  }

  for square in 0..square_count {
    invariant threads == old threads

    if pegs[square] != color or reached[square] { continue }
    if lead_thread(pegs, color, square, edit threads, edit reached) { return true }
  }

  false
}

// Searches depth first for a rival peg, and lays the thread on the way back.
fn lead_thread(
  pegs: Marks,
  color: Color,
  from: Square,
  edit threads: Threads,
  edit reached: Reached,
) -> Bool {
  proved require not reached[from]
  decreases unreached_count(reached)
  claim unreached_count(reached) <= unreached_count(old reached)
  claim every at in 0..square_count {
    if (old reached)[at] { reached[at] }
  }

  // The thread keeps clear of the squares that the search has already been to.
  claim every id in 0..edge_count {
    if (old reached)[edges[id].first] or (old reached)[edges[id].second] {
      threads[id] == (old threads)[id]
    }
  }

  // It leaves this color's side of a film once more than it enters.
  claim if result {
    every sides: List<Color> {
      if separates(sides, pegs) {
        net_crossings(threads, sides)
          == net_crossings(old threads, sides) + Int(sides[from] == color)
      }
    }
  }

  claim if not result { threads == old threads and reached[from] }
  claim if not result {
    every at in 0..square_count {
      if reached[at] and not (old reached)[at] { is_dead_end(at, pegs, color, threads, reached) }
    }
  }

  // The search can't get through a taut film.
  claim if not result {
    every sides: List<Color> {
      if is_taut(threads, sides) and sides[from] == color {
        every at in 0..square_count {
          if reached[at] and not (old reached)[at] { sides[at] == color }
        }
      }
    }
  }

  if pegs[from] == color.rival() { return true }
  reached[from] = true
  for tried, exit in exits[from] {
    invariant threads == old threads and reached[from]
    invariant unreached_count(reached) < unreached_count(old reached)
    invariant every at in 0..square_count {
      if (old reached)[at] { reached[at] }
    }

    invariant every way in 0..tried { is_blocked(exits[from][way], color, threads, reached) }
    invariant every at in 0..square_count {
      if reached[at] and not (old reached)[at] and at != from {
        is_dead_end(at, pegs, color, threads, reached)
      }
    }

    proof exit_follows_edge(from, tried)

    // Crossing against another thread cancels both there, and they swap their tails.
    step = heading(color, exit)
    if reached[exit.to] or threads[exit.edge] == step { continue }
    if lead_thread(pegs, color, exit.to, edit threads, edit reached) {
      spec before = threads
      threads[exit.edge] += step
      proof one_step_of_thread(before, threads, color, from, exit)
      return true
    }
  }

  false
}

// Threads run from red to blue, so blue lays them backward.
fn heading(color: Color, exit: Exit) -> i8 {
  if color is :red { exit.direction } else { -exit.direction }
}
