// The scores, the forecast and a single game's result. A match's are in src/matches.tests.
import ./harness { afresh }
import ./samples { blue_36_to_18, mirrored_draw, red_36_to_18 }

test "the panel counts a film that crosses the frame along with a bubble" {
  var pair = afresh([:f])
  pair.play(samples.squares("c2 g2 c4 g4 c6 g6 a7 b5"))
  pair.expect_shown(["+ Red 19", "~ Blue 22", "Neutral 22", "is 11 edges long", "Red to play."])
}

test "the panel says what a peg at the cursor would do, when one can be pressed there" {
  var pair = afresh([:f, :space])
  pair.expect_shown([], but_not: ["With a peg"])
  pair.press([:l, :l, :l, :l])
  pair.expect_shown(["With a peg at i4:", "+ Red 62 -1", "~ Blue 1 +1"])
  against_computer = afresh([:one, :space, :l])
  against_computer.expect_shown([], but_not: ["With a peg"])
}

test "the result is announced after the twentieth peg" {
  var pair = afresh([:f])
  pair.play(red_36_to_18)
  pair.expect_shown(["Red wins, 36 squares to 18!", "Neutral 9", "a new game"])
  pair.press([:j, :space])
  pair.expect_shown(["All the pegs are in."])
}

test "the tally puts the winner's squares first when blue wins too" {
  var pair = afresh([:f])
  pair.play(blue_36_to_18)
  pair.expect_shown(["Blue wins, 36 squares to 18!", "+ Red 18", "~ Blue 36"])
}

test "a draw is announced" {
  var pair = afresh([:f])
  pair.play(mirrored_draw)
  pair.expect_shown(["It's a draw, 18 squares each."])
}
