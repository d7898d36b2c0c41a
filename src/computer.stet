// The computer's choice of a square, by an alpha-beta search for the best lead.
import random
import ./game { Game }
import ./grid { Square, square_count }

// How many pegs, of both colors, each level looks ahead.
pub table Level | depth: Size {
  easy          | 1
  medium        | 2
  hard          | 4
}

// No lead is as large as this.
const unbeatable = square_count + 1

// Picks one of the best squares at random, so that games differ.
pub fn choose(game: Game, level: Level, edit rng: random.Rng) -> Square {
  require not game.is_over()

  var order = List.filled_by(square_count, square => Square(square))
  rng.shuffle(edit order)
  var search = Search { orders: List.filled(level.depth, order) }
  search.best(game, level.depth, -unbeatable, unbeatable).square else panic("some square is free")
}

// For each depth, the order in which to try the squares. One that refuted the last move often
// refutes the next, so it's moved to the front, which makes the search many times faster.
type Search { orders: List<List<Square>> }

data Choice { lead: Int, square: Square? = none }

// Finds the best lead that the player to move can force after `depth` more pegs. It needn't be told
// apart from `floor` if it's lower, or from `ceiling` if it's higher.
fn Search.best(edit self, game: Game, depth: Size, floor: Int, ceiling: Int) -> Choice {
  if depth == 0 or game.is_over() { return Choice { lead: game.lead(game.turn()) } }

  var best = Choice { lead: floor }
  for rank in 0..square_count {
    square = @orders[depth - 1][rank]
    next = game.after(square) else continue
    lead = -@best(next, depth - 1, -ceiling, -best.lead).lead
    if lead > best.lead {
      best = Choice { lead, square }
      @promote(depth, rank)
    }

    if lead >= ceiling { break }
  }

  best
}

fn Search.promote(edit self, depth: Size, rank: Size) {
  edit order = @orders[depth - 1]
  square = order.remove(rank)
  order.insert(0, square)
}
