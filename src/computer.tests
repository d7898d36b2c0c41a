// Tries every line of play, and returns the lead that the player to move can force.
fn plain_search(game: Game, depth: Int) -> Int {
  if depth == 0 or game.is_over() { return game.lead(game.turn()) }
  var best = -1000
  for square in 0..square_count {
    if game.after(square) is some(next) { best = max(best, -plain_search(next, depth - 1)) }
  }

  best
}

fn random_game(edit rng: random.Rng, pegs: Int) -> Game {
  var game = Game.new()
  while game.pegs_played < pegs { game = game.after(rng.below(square_count)) else continue }
  game
}

fn expect_best_move(level: Level, pegs: Int, seed: u64) {
  var rng = random.new(seed)
  game = random_game(edit rng, pegs)
  next = game.after(choose(game, level, edit rng)) else panic("the move was refused")
  expect -plain_search(next, level.depth - 1) == plain_search(game, level.depth)
}

test "easy and medium play as well as a search of every line, at each stage of a game" {
  pegs = each(0..20)
  expect_best_move(each(Level.easy, Level.medium), pegs, u64(pegs))
}

test "so does hard, near the end of a game" { expect_best_move(:hard, each(17..20), 1) }

// Returns how many more squares red ends with.
fn red_lead(red: Level, blue: Level, seed: u64) -> Int {
  var game = Game.new(), rng = random.new(seed)
  while not game.is_over() {
    game.play(choose(game, if game.turn() is :red { red } else { blue }, edit rng))
  }

  game.lead(:red)
}

test "each level beats the one below it, over games with both colors" {
  set_time_limit(120s)
  (weaker, stronger) = each((Level.easy, Level.medium), (Level.medium, Level.hard))
  expect red_lead(stronger, weaker, 1) > red_lead(weaker, stronger, 2)
}
