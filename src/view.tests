// Every key on every screen, compared with the model.
import ./grid { Square }
import ./harness { Opponent, Stage, afresh, after_random_pegs }
import ./model { Key }

// Pegs, undos, swaps and n have steps of their own, since single keys would seldom get far into a
// game.
type Step =
  | key(Key)
  | right_after_escape(Key)
  | peg_at(Square)
  | undo
  | swap
  | next_game
  | wait(Bool)

type Steps = List<Step> where it.size <= 40
type PegCount = Int where 0 <= it <= 20

test "any keys and pauses, from any stage of a game or match, do what the model says" (
  opponent: Opponent,
  stage: Stage,
  pegs: PegCount,
  seed: u64,
  steps: Steps,
) {
  set_time_limit(120s)
  var pair = after_random_pegs(opponent, pegs, seed, stage)
  for step in steps {
    if pair.model.has_quit { return }
    match step {
      :key(key) => pair.press([key])
      :right_after_escape(key) => pair.press_right_after_escape(key)
      :peg_at(square) => {
        pair.move_to(square)
        pair.press([:space])
      }
      :undo => pair.press([:u])
      :swap => pair.press([:c])
      :next_game => pair.press([:n])
      :wait(is_hasty) => pair.wait(is_hasty)
    }
  }
}

test "each key does what the model says, on either player's turn and on every screen" {
  var start = after_random_pegs(each(Opponent.all), each(2, 3), 1)
  start.press(each<List<Key>>([], [:l], [:l, :p], [:m], [:l, :p, :q], [:m, :q], [:m, :t, :two]))
  start.try_each_key()
}

test "each key does what the model says as either game of a match ends, and as game 2 begins" {
  set_time_limit(120s)
  (stage, pegs) =
    each<(Stage, Int)>((:first_game, 20), (:second_game, 0), (:second_game, 1), (:second_game, 20))
  var start = after_random_pegs(each(Opponent.all), pegs, 1, stage)
  start.press([:p])
  if pegs == 20 { start.press([:space]) }
  start.try_each_key()
}

test "each key does what the model says as a game or match opens, before and after a swap" {
  set_time_limit(120s)
  var start =
    after_random_pegs(each(Opponent.all), each(0, 1), 1, each(Stage.single_game, Stage.first_game))
  start.press(each<List<Key>>([:l, :p], [:l, :p, :c]))
  start.try_each_key()
}

test "each key does what the model says just as the computer's peg appears" {
  var start = afresh(each<List<Key>>([:one, :space, :l], [:c, :one]))
  start.wait(is_hasty: true)
  start.press(each<List<Key>>([], [:u], [:c], [:m, :b], [:q, :n], [:m, :one, :y], [:m, :f, :y]))
  if not start.model.has_quit { start.try_each_key() }
}
