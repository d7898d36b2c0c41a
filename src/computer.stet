// The computer's choice of a square, by an alpha-beta search for the best lead.
import random
import ./game { Game }
import ./grid { Square, square_count }

part proofs/computer

// How many pegs, of both colors, each level looks ahead.
pub table Level | depth: Size {
  easy          | 1
  medium        | 2
  hard          | 4
}

// No lead is as large as this.
const unbeatable = square_count + 1

// The player to move can have at least this lead after `depth` more pegs, or when the game ends if
// that's sooner, whatever their rival does.
spec fn can_secure(game: Game, depth: Int, lead: Int) -> Bool {
  decreases (max(depth, 0), 1)

  if depth <= 0 or game.is_over() { return game.lead(game.turn()) >= lead }
  any square in 0..square_count { secures(game, square, depth, lead) }
}

// The same, if they start with this square. Their rival then can't hold them to less.
spec fn secures(game: Game, square: Square, depth: Int, lead: Int) -> Bool {
  decreases (max(depth, 0), 0)

  depth > 0 and game.after(square) is some(next) and not can_secure(next, depth - 1, 1 - lead)
}

// The square is free, and secures any lead that another square would.
pub spec fn is_best_move(game: Game, square: Square, depth: Int) -> Bool {
  game.film.pegs[square] is none and every lead in -square_count..=square_count {
    if can_secure(game, depth, lead) { secures(game, square, depth, lead) }
  }
}

// Picks one of the best squares at random, so that games differ.
pub fn choose(game: Game, level: Level, edit rng: random.Rng) -> Square {
  require not game.is_over()
  claim is_best_move(game, result, level.depth)
  claim terminates
  claim never panics except ["deep recursion"]

  var order = List.filled_by(square_count, square => Square(square))
  rng.shuffle(edit order)
  var search = Search { orders: List.filled(level.depth, order) }
  search.best(game, level.depth, -unbeatable, unbeatable).square else panic("some square is free")
}

// For each depth, the order in which to try the squares. One that refuted the last move often
// refutes the next, so it's moved to the front, which makes the search many times faster.
type Search { orders: List<List<Square>> }
  claim every order in @orders { has_every_square(order) }

spec fn has_every_square(order: [Square]) -> Bool {
  order.size == square_count and every square in 0..square_count { order.has(square) }
}

data Choice { lead: Int, square: Square? = none }

// Finds the best lead that the player to move can force after `depth` more pegs. It needn't be told
// apart from `floor` if it's lower, or from `ceiling` if it's higher.
fn Search.best(edit self, game: Game, depth: Size, floor: Int, ceiling: Int) -> Choice {
  proved require depth <= @orders.size, -unbeatable <= floor < ceiling <= unbeatable
  decreases depth
  claim @orders.size == old @orders.size
  claim every at in depth..@orders.size { @orders[at] == (old @orders)[at] }
  claim min(ceiling, -square_count) <= result.lead <= max(floor, square_count)
  claim if depth > 0 and not game.is_over() and result.lead > floor { result.square is not none }

  // Between the floor and the ceiling the lead is exact, and the square secures it.
  claim every lead in floor + 1..=ceiling { can_secure(game, depth, lead) == (lead <= result.lead) }
  claim if result.square is some(square) {
    game.film.pegs[square] is none
      and every lead in floor + 1..=min(result.lead, ceiling) { secures(game, square, depth, lead) }
  }

  if depth == 0 or game.is_over() { return Choice { lead: game.lead(game.turn()) } }

  proof some_square_is_free(game)

  var best = Choice { lead: floor }
  for rank in 0..square_count {
    invariant floor <= best.lead < ceiling and best.lead <= max(floor, square_count)
    invariant best.lead >= -square_count
      or every tried in 0..rank { game.film.pegs[@orders[depth - 1][tried]] is not none }
    invariant if best.square is some(chosen) {
      game.film.pegs[chosen] is none
        and every lead in floor + 1..=best.lead { secures(game, chosen, depth, lead) }
    }

    // No square so far does better than the best.
    invariant every tried in 0..rank {
      every lead in best.lead + 1..=ceiling {
        not secures(game, @orders[depth - 1][tried], depth, lead)
      }
    }

    square = @orders[depth - 1][rank]
    next = game.after(square) else continue
    lead = -@best(next, depth - 1, -ceiling, -best.lead).lead

    // The reply's floor and ceiling are this move's, as the rival sees them.
    prove every goal in best.lead + 1..=ceiling {
      secures(game, square, depth, goal) == (goal <= lead)
    }

    if lead > best.lead {
      prove every goal in floor + 1..=best.lead { secures(game, square, depth, goal) } by {
        secures_less(game, square, depth, best.lead + 1, goal)
      }

      best = Choice { lead, square }
      @promote(depth, rank)
    }

    if lead >= ceiling { break }
  }

  best
}

fn Search.promote(edit self, depth: Size, rank: Size) {
  proved require 1 <= depth <= @orders.size, rank < square_count

  // The square goes to the front, those before it move back one, and the untried ones stay put.
  claim @orders.size == old @orders.size
  claim every at in 0..@orders.size { at == depth - 1 or @orders[at] == (old @orders)[at] }
  claim every at in 0..square_count {
    @orders[depth - 1][at]
      == (old @orders)[depth - 1][if at == 0 { rank } else if at <= rank { at - 1 } else { at }]
  }

  edit order = @orders[depth - 1]
  square = order.remove(rank)
  order.insert(0, square)
}
