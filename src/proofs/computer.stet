// What the proof of the search needs, besides its invariants.
part of computer

// A square that secures a lead secures any smaller one too.
proof fn secures_less(game: Game, square: Square, depth: Int, lead: Int, less: Int) {
  require less <= lead, secures(game, square, depth, lead)
  decreases (max(depth, 0), 0)
  claim secures(game, square, depth, less)

  if game.after(square) is some(next) { can_secure_less(next, depth - 1, 1 - less, 1 - lead) }
}

proof fn can_secure_less(game: Game, depth: Int, lead: Int, less: Int) {
  require less <= lead
  decreases (max(depth, 0), 1)
  claim if can_secure(game, depth, lead) { can_secure(game, depth, less) }

  prove every square in 0..square_count {
    if secures(game, square, depth, lead) { secures(game, square, depth, less) }
  } by {
    if secures(game, square, depth, lead) { secures_less(game, square, depth, lead, less) }
  }
}

proof fn some_square_is_free(game: Game) {
  claim any square in 0..square_count { game.film.pegs[square] is none }

  prove game.film.pegs.count(peg => peg is none)
      + game.film.pegs.count(peg => peg == :red)
      + game.film.pegs.count(peg => peg == :blue)
    == square_count
}
