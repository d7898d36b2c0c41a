// Asking before a game or match that's under way is lost.
import ./harness { Opponent, afresh, after_random_pegs, second_game_after }
import ./model { Key }
import ./samples { row_by_row }

test "a slip onto q doesn't end a match, on either screen" {
  pair = afresh(each<List<Key>>([:t, :f, :space, :q], [:t, :f, :space, :m, :q]))
  expect not pair.terminal.session.has_quit()
}

test "only y answers yes to quitting, and Esc returns to the board as it was" {
  var pair = afresh([:f, :space, :l, :p])
  screen = pair.terminal.text()
  pair.press([:q])
  pair.expect_shown(["This game will be lost. Do you want to quit?", "y Yes", "n No", "Esc"])
  for key in [Key.space, Key.enter, Key.u, Key.q, Key.one] { pair.expect_ignored(key) }
  pair.press([:escape])
  expect pair.terminal.text() == screen
  pair.terminal.send("q\x1by")
  expect pair.terminal.text() == screen and not pair.terminal.session.has_quit()
  pair.press([:q, :y])
  expect pair.terminal.session.has_quit()
}

test "y starts what was asked for, and the computer's peg alone doesn't put it under way" {
  var pair = afresh([:f, :space, :m, :t, :two])
  pair.expect_shown(["This game will be lost."])
  pair.press([:y])
  pair.expect_shown(["game 1 of 2", "You Red 0", "Computer (medium) Blue 0", "Neutral 63"])
  pair.press([:c])
  pair.wait()
  pair.press([:q])
  expect pair.terminal.game().pegs_played == 1 and pair.terminal.session.has_quit()
}

test "the question names what would be lost, and declining keeps the menu's choices" {
  var pair = afresh([:f, :space, :m, :t, :c, :three])
  pair.expect_shown(["This game will be lost"], but_not: ["This match"])
  pair.press([:n])
  pair.expect_shown(["You've chosen a match", "you're Blue in game 1"])
  pair.press([:three, :y])
  pair.expect_shown(["game 1 of 2", "Neutral 63", "Red (hard computer) to play."])
}

test "a single game isn't under way once it has a result, unless that's taken back" {
  var pair = after_random_pegs(each(Opponent.all), 20, 1)
  is_undone = each(false, true)
  if is_undone { pair.press([:u]) }
  pair.press([:q])
  expect pair.terminal.session.has_quit() != is_undone
}

test "a match is under way between its games and as game 2 starts, until it has a result" {
  var pair = afresh([:t, :f])
  pair.play(row_by_row)
  pair.press([:q])
  pair.expect_shown(["This match will be lost."])
  pair.press([:n])
  pair.expect_shown(["game 1 of 2", "Press n to start game 2."])
  pair.press([:n, :q])
  pair.expect_shown(["This match will be lost."])
  pair.press([:n])
  pair.play(row_by_row)
  pair.expect_shown(["The match is a draw"])
  pair.press([:q])
  expect pair.terminal.session.has_quit()
}

test "a match is under way again when its result is taken back, until it's finished again" {
  var pair = second_game_after(row_by_row)
  pair.play(row_by_row)
  pair.expect_shown(["Blue won game 2, 53 squares to 10.", "The match is a draw, 63 each."])
  pair.press([:u, :q])
  pair.expect_shown(["This match will be lost."])
  pair.press([:n, :space, :m, :f])
  pair.expect_shown(["game 1 of 2", "Neutral 63"], but_not: ["will be lost"])
}

test "a Delete that arrives in two pieces doesn't throw a match away" {
  var pair = afresh([:t, :f, :space])
  before = pair.terminal.sitting()
  pair.terminal.send("\x1b")
  pair.terminal.advance(100ms)
  pair.terminal.send("[3~")
  expect pair.terminal.sitting() == before
}

test "declining the question that a broken Delete brings up keeps the match and its undo" {
  var pair = afresh([:t, :f, :space, :escape])
  pair.terminal.send("[3~", after: 100ms)
  pair.model.press(:three)
  pair.expect_shown(["This match will be lost. Do you want to start another?", "y Yes", "n No"])
  pair.press([:n])
  pair.expect_shown(["Back to the game"])
  pair.press([:b])
  pair.expect_shown(["game 1 of 2", "[●]", "Player 1 Red 63", "Player 2 Blue 0"])
  pair.press([:u])
  pair.expect_shown(["Neutral 63"])
}
