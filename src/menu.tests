// What the menu says, and what it leaves alone.
import ./computer_turn { pause_time }
import ./harness { afresh }
import ./samples { red_35_to_28 }

test "the menu explains the game, and there's no game to go back to yet" {
  pair = afresh([:b, :escape])
  pair.expect_shown(["whoever holds more squares wins", "q Quit"], but_not: ["Back"])
}

test "the menu explains a match, and opens with a single game chosen" {
  var pair = afresh([])
  pair.expect_shown([
    "A match is the fair way to play: it's two games with the colors swapped",
    "and the greater total wins.",
    "You've chosen a single game",
  ])
  pair.press([:t])
  pair.expect_shown(["You've chosen a match"])
}

test "the menu pauses a game, which lasts until another is started" {
  var pair = afresh([:one, :space, :m])
  pair.terminal.advance(1m)
  pair.expect_shown(["Back to the game"])
  pair.press([:b])
  pair.expect_shown(["+ Red 63", "computer) to play."])
  pair.terminal.advance(pause_time)
  pair.expect_shown(["Red (you) to play."])
  pair.terminal.send("mfy")
  pair.expect_shown(["Neutral 63", "Red to play."])
}

test "the menu keeps a match, and its choices apply only to what's started next" {
  var pair = afresh([:t, :one])
  pair.finish_game()
  screen = pair.terminal.text()
  pair.press([:m, :n, :t, :c, :b])
  expect pair.terminal.text() == screen
  pair.press([:n])
  pair.expect_shown(["game 2 of 2", "You Blue"])

  pair.press([:m, :f, :y])
  pair.play(red_35_to_28)
  pair.press([:n])
  pair.expect_shown(["Red wins, 35 squares to 28!"], but_not: ["Total", "Match", "match", "Player"])
}
