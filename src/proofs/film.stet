// Why the threads give the shortest film: the max-flow min-cut theorem, for this grid.
part of film

// 1 if a thread crosses the film at this edge from red's side to blue's, and -1 if it crosses back.
spec fn crossing_at(threads: Threads, sides: [Color], id: Int) -> Int {
  if id < 0 or id >= edge_count or not is_cut(sides, id) { return 0 }
  if sides.get(edges[id].first) == :red { Int(threads[id]) } else { -Int(threads[id]) }
}

spec fn net_crossings(threads: Threads, sides: [Color]) -> Int {
  opaque
  range_list(0, edge_count).sum(id => crossing_at(threads, sides, id))
}

// There are this many threads from red pegs to blue ones, as any film between them would count.
spec fn carries(threads: Threads, pegs: Marks, count: Int) -> Bool {
  every sides: List<Color> {
    if separates(sides, pegs) { net_crossings(threads, sides) == count }
  }
}

// A thread crosses each edge of this film, from red's side to blue's.
spec fn is_taut(threads: Threads, sides: [Color]) -> Bool {
  sides.size == square_count and every id in 0..edge_count {
    if is_cut(sides, id) { crossing_at(threads, sides, id) == 1 }
  }
}

spec fn is_blocked(exit: Exit, color: Color, threads: Threads, reached: Reached) -> Bool {
  reached[exit.to] or threads[exit.edge] == heading(color, exit)
}

spec fn is_dead_end(
  at: Square,
  pegs: Marks,
  color: Color,
  threads: Threads,
  reached: Reached,
) -> Bool {
  pegs[at] != color.rival()
    and every exit in exits[at] { is_blocked(exit, color, threads, reached) }
}

// The film around just these squares.
spec fn around(reached: Reached, color: Color) -> [Color] {
  claim result.size == square_count
  claim every at in 0..square_count { (result[at] == color) == reached[at] }

  reached.map(is_inside => if is_inside { color } else { color.rival() })
}

// The film around these squares is a shortest one, and every shortest film gives them to this
// color.
spec fn is_territory(reached: Reached, color: Color, pegs: Marks, length: Int) -> Bool {
  separates(around(reached, color), pegs)
    and length_of(around(reached, color)) == length
    and every sides: List<Color> {
      if separates(sides, pegs) {
        length_of(sides) >= length
          and if length_of(sides) == length {
            every at in 0..square_count {
              if reached[at] { sides[at] == color }
            }
          }
      }
    }
}

spec fn leads_from(from: Square, exit: Exit) -> Bool {
  edge = edges[exit.edge]
  (exit.direction == 1 and edge.first == from and edge.second == exit.to)
    or (exit.direction == -1 and edge.second == from and edge.first == exit.to)
}

proof fn exit_follows_edge(from: Square, way: Int) {
  require 0 <= way < exits[from].size
  claim leads_from(from, exits[from][way])

  grid.exits_match_edges()
}

proof fn one_step_of_thread(
  before: Threads,
  after: Threads,
  color: Color,
  from: Square,
  exit: Exit,
) {
  require leads_from(from, exit)
  require after[exit.edge] == before[exit.edge] + heading(color, exit)
  require every id in 0..edge_count { id == exit.edge or after[id] == before[id] }
  claim every sides: List<Color> {
    if sides.size == square_count {
      net_crossings(after, sides) - net_crossings(before, sides)
        == Int(sides[from] == color) - Int(sides[exit.to] == color)
    }
  } by {
    sum_differs_at(
      range_list(0, edge_count),
      exit.edge,
      id => crossing_at(after, sides, id),
      id => crossing_at(before, sides, id),
    )
  }
}

// An edge takes only one thread, so a film is at least as long as the number that cross it.
proof fn threads_bound_length(threads: Threads, sides: [Color], count: Int) {
  require sides.size == square_count, 0 <= count <= edge_count
  decreases count

  spec net = range_list(0, count).sum(id => crossing_at(threads, sides, id))
  spec length = range_list(0, count).count(id => is_cut(sides, id))
  claim net <= length
  claim (net == length) == every id in 0..count {
    if is_cut(sides, id) { crossing_at(threads, sides, id) == 1 }
  }

  if count > 0 { threads_bound_length(threads, sides, count - 1) }
}

proof fn taut_is_shortest(threads: Threads, sides: [Color]) {
  require sides.size == square_count
  claim net_crossings(threads, sides) <= length_of(sides)
  claim (net_crossings(threads, sides) == length_of(sides)) == is_taut(threads, sides)

  threads_bound_length(threads, sides, edge_count)
}

proof fn dead_end_is_territory(
  pegs: Marks,
  color: Color,
  threads: Threads,
  length: Int,
  reached: Reached,
) {
  require carries(threads, pegs, length)
  require every at in 0..square_count {
    if pegs[at] == color { reached[at] }
  }

  require every at in 0..square_count {
    if reached[at] { is_dead_end(at, pegs, color, threads, reached) }
  }

  require every sides: List<Color> {
    if separates(sides, pegs) and is_taut(threads, sides) {
      every at in 0..square_count {
        if reached[at] { sides[at] == color }
      }
    }
  }

  claim is_territory(reached, color, pegs, length)

  spec border = around(reached, color)
  prove every id in 0..edge_count {
    if is_cut(border, id) { crossing_at(threads, border, id) == 1 }
  } by {
    grid.exits_match_edges()
  }

  // The search stopped at a taut film, which has exactly one edge for each thread.
  taut_is_shortest(threads, border)

  prove every sides: List<Color> {
    if separates(sides, pegs) {
      length_of(sides) >= length and (length_of(sides) == length) == is_taut(threads, sides)
    }
  } by {
    taut_is_shortest(threads, sides)
  }
}

proof fn territories_agree(
  pegs: Marks,
  red: Reached,
  red_length: Int,
  blue: Reached,
  length: Int,
  holders: Marks,
) {
  require is_territory(red, :red, pegs, red_length), is_territory(blue, :blue, pegs, length)
  require every at in 0..square_count {
    holders[at]
      == if red[at] { some(Color.red) } else if blue[at] { some(Color.blue) } else { none }
  }

  claim red_length == length
  claim favoring(:blue, holders) == around(red, :red),
    favoring(:red, holders) == around(blue, :blue)
}

proof fn empty_frame_is_settled(nothing: Marks, threads: Threads) {
  require every mark in nothing { mark is none }
  require every thread in threads { thread == 0 }
  claim carries(threads, nothing, 0)
  claim every color: Color { length_of(favoring(color, nothing)) == 0 }
}

spec fn unreached_count(reached: Reached) -> Int { reached.count(is_reached => not is_reached) }

// Some film always separates the pegs, and it has no more edges than the grid does.
proof fn threads_are_few(threads: Threads, pegs: Marks, count: Int) {
  require carries(threads, pegs, count)
  claim count <= edge_count

  prove separates(favoring(:red, pegs), pegs)
}
