import ./film

// Tries every line of play, and returns the lead that the player to move can force.
fn plain_search(game: Game, depth: Int) -> Int {
  if depth == 0 or game.is_over() { return game.lead(game.turn()) }
  var best = -1000
  for square in 0..square_count {
    if game.after(square) is some(next) { best = max(best, -plain_search(next, depth - 1)) }
  }

  best
}

fn random_game(edit rng: random.Rng, pegs: Int) -> Game {
  var game = Game.new()
  while game.pegs_played < pegs { game = game.after(rng.below(square_count)) else continue }
  game
}

fn expect_best_move(level: Level, pegs: Int, seed: u64) {
  var rng = random.new(seed)
  game = random_game(edit rng, pegs)
  next = game.after(choose(game, level, edit rng)) else panic("the move was refused")
  expect -plain_search(next, level.depth - 1) == plain_search(game, level.depth)
}

test "easy and medium play as well as a search of every line, at each stage of a game" {
  pegs = each(0..20)
  expect_best_move(each(Level.easy, Level.medium), pegs, u64(pegs))
}

test "so does hard, near the end of a game" { expect_best_move(:hard, each(17..20), 1) }

test "easy, medium and hard look one, two and four pegs ahead" {
  expect Level.all.map(level => level.depth) == [1, 2, 4]
}

// Returns whether the player to move can force at least this lead. A question with a yes or a no
// needs only one good move or one good reply, so this reaches a depth that plain_search is slow at.
fn can_force(game: Game, depth: Int, lead: Int) -> Bool {
  if depth == 0 or game.is_over() { return game.lead(game.turn()) >= lead }
  for square in 0..square_count {
    next = game.after(square) else continue
    if not can_force(next, depth - 1, 1 - lead) { return true }
  }

  false
}

test "can_force agrees with a search of every line" {
  var rng = random.new(1)
  (pegs, depth) = each((0, 2), (9, 1), (9, 2), (17, 3), (18, 4))
  game = random_game(edit rng, pegs)
  lead = plain_search(game, depth)
  expect can_force(game, depth, lead) and not can_force(game, depth, lead + 1)
}

test "no move forces more than hard's does, four pegs ahead, at each earlier stage of a game" {
  set_time_limit(120s)
  pegs = each(0..17)
  var rng = random.new(u64(pegs))
  game = random_game(edit rng, pegs)
  next = game.after(choose(game, :hard, edit rng)) else panic("the move was refused")
  expect not can_force(game, 4, -plain_search(next, 3) + 1)
}

// Returns the pegs after three rounds against a red who always takes the first free square.
fn opening(level: Level, edit rng: random.Rng) -> film.Marks {
  var game = Game.new()
  for _ in 0..3 {
    game.play(game.film.pegs.find_where(peg => peg is none) else panic("some square is free"))
    game.play(choose(game, level, edit rng))
  }

  game.film.pegs
}

test "at each level, games differ from one to the next, and a seed repeats them" {
  set_time_limit(120s)
  level = each(Level.all)
  var rng = random.new(1), again = random.new(1)
  first = opening(level, edit rng)
  expect opening(level, edit again) == first
  expect opening(level, edit rng) != first
}

test "any of the squares that tie for best can be chosen" {
  // Wherever the first peg goes, it holds the whole frame.
  var rng = random.new(1), chosen = Set<Square>()
  for _ in 0..1000 { chosen.add(choose(Game.new(), :easy, edit rng)) }
  expect chosen.size == square_count
}

// Returns how many more squares red ends with.
fn red_lead(red: Level, blue: Level, seed: u64) -> Int {
  var game = Game.new(), rng = random.new(seed)
  while not game.is_over() {
    game.play(choose(game, if game.turn() is :red { red } else { blue }, edit rng))
  }

  game.lead(:red)
}

test "each level beats the one below it, over games with both colors" {
  set_time_limit(120s)
  (weaker, stronger) = each((Level.easy, Level.medium), (Level.medium, Level.hard))
  expect red_lead(stronger, weaker, 1) > red_lead(weaker, stronger, 2)
}
