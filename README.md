# The Soap Film Border
This is a territory game for the terminal, which you play against a friend or the computer. You take
turns pressing pegs into any free squares of a frame that's 9 squares by 7, and Red goes first.
After each peg, a soap film settles along the shortest border that keeps the two colors apart. The
walls cost it nothing.

You hold the squares on your side of the film, including those with your pegs. A square is neutral
if equally short films would give it to either side. After ten pegs each, whoever holds more squares
wins, and equal numbers are a draw.

## A first game
Build the program and start it, in a terminal of at least 80 columns by 22 rows.

    stet build
    tmp/main

It opens at the menu. Type the line below, pressing Space for each gap. You have to type it, because
the game ignores pasted text.

    fhhkk llll hhhhjj llll hhhhjj llll hhhhhhj lkk l

The `f` starts a game against a friend, the other letters move the cursor, and each Space presses a
peg. That plays c2, g2, c4, g4, c6, g6, a7 and b5, and leaves the cursor at c5. The screen then
shows this:

    The Soap Film Border

        a   b   c   d   e   f   g   h   i
      ╔═══════════════════════════════════╗         Squares  Pegs left
    1 ║ +   +   + ╎ ·   ·   · ╎ ~   ~   ~ ║   + Red      19  ● ● ● ● ● ●
      ║           ╎           ╎           ║   ~ Blue     22  ■ ■ ■ ■ ■ ■
    2 ║ +   +   ● ╎ ·   ·   · ╎ ■   ~   ~ ║   · Neutral  22
      ║           ╎           ╎           ║
    3 ║ +   +   + ╎ ·   ·   · ╎ ~   ~   ~ ║   The film is 11 edges long.
      ║           ╎           ╎           ║
    4 ║ +   +   ● ╎ ·   ·   · ╎ ■   ~   ~ ║   Red to play.
      ║   ┏━━━┭╌╌╌╯           ╎           ║
    5 ║ + ┃(■)╎[·]  ·   ·   · ╎ ~   ~   ~ ║   With a peg at c5:
      ║   ┗━━━┵╌╌╌╮           ╎           ║   + Red      20  +1
    6 ║ +   +   ● ╎ ·   ·   · ╎ ■   ~   ~ ║   ~ Blue     22
      ║           ╎           ╎           ║
    7 ║ ●   +   + ╎ ·   ·   · ╎ ~   ~   ~ ║
      ╚═══════════════════════════════════╝

    arrows move  space peg  p preview  u undo  m menu and rules  q quit

| Sign | What it means |
|-|-|
| `●` `■` | These are Red's pegs and Blue's. |
| `+` `~` `·` | Red holds the square, Blue holds it, or it's neutral. |
| `━━━` | The film runs here, between a red square and a blue one. |
| `╌╌╌` | This is the limit of where the film could lie. |
| `[ ]` `( )` | These mark the cursor and the last peg. |

Blue's peg at b5 holds only its own square, in a bubble. A bubble costs the film four edges in the
open, three by a wall and two in a corner. So spread your pegs until going around them all is
shorter than bubbling each one.

Play on until each color has ten pegs in, or press `q` and then `y` to quit.

## The keys
At the menu, `1`, `2` or `3` starts a game against the easy, medium or hard computer, and `f` starts
one against a friend. Before that, `t` switches between a single game and a match, and `c` changes
your color. These are the keys on the board:

| Key | What it does |
|-|-|
| Arrows, or `h` `j` `k` `l` | Move the cursor. The panel says what a peg there would score. |
| Space or Enter | Press a peg. |
| `p` | Preview the film that a peg at the cursor would make. |
| `u` or Backspace | Take back a person's last peg, and any reply of the computer's. |
| `c` | Swap colors with the computer and begin again, while you have no peg in the game or match. |
| `n` | Start game 2 of a match, once game 1 has ended. |
| `m` or Esc | Open the menu, for the rules or a new game. There, `b` or Esc takes you back. |
| `q` | Quit. |

A capital does just what its small letter does, on every screen.

A game or match is *under way* while a person has a peg in it and it has no final result, which
includes the time between a match's games. Quitting or starting another then asks first. `y` goes
ahead, and `n` or Esc takes you back to where you were. Other keys do nothing there, but Ctrl-C
still ends the program at once, and Ctrl-Z suspends it.

## Matches
Between casual players, whoever has the last peg usually wins. So the fair way to play is a match:
two games with the colors swapped, which gives both players a last peg.

- Red starts both games. Between friends, Player 1 is Red in game 1 and Player 2 in game 2. Against
  the computer, you have your chosen color in game 1, unless you swap with `c` before your first
  peg. You can't swap in game 2.
- When game 1 ends, its board stays until you press `n`.
- Your total is the squares that you hold now, and in game 2 also those that you held when game 1
  ended. The panel shows which game this is, who has each color and both totals. In game 2 the
  forecast gives the totals too.
- After game 2 the greater total wins, whoever won each game. Equal totals are a draw.
- Undo runs back through the whole match. Going back into game 1 forgets game 2.

## Limits
Space and Enter do nothing on the computer's turn. One that's pressed while it thinks can't be told
from one that's pressed just after, so they're also ignored for 0.15 s after its peg appears. They
work again within 0.2 s, and no other key is lost.

Pasted text is ignored. If the end of a paste never arrives, the keys after it are swallowed too,
even Ctrl-C, since they can't be told from pasted text.

## What's proved
`stet prove --thorough` proves the following for every position.

**The film** always finishes settling, and no border between the two colors' pegs is shorter. Rival
pegs are never on the same side, and a peg's square is always its owner's. A square is held exactly
when every shortest film puts it on that side.

**In a game,** Red starts, the colors alternate and neither gets more than ten pegs. A move is
accepted exactly when its square is free and a peg is left. It adds that one peg, and a refused move
changes nothing. There's a result exactly when all twenty pegs are in: more squares win, and equal
numbers draw.

**In a match,** each player is Red once and Blue once, and their total is exactly their own squares.
Game 2 starts on an empty frame, only after game 1's last peg, and never in a single game. There's a
result exactly when its last peg is in: the greater total wins, and equal totals draw. So two games
that end alike are always a draw.

**At the keyboard,** a game or match changes only by the computer's move or in these five ways, each
of which needs a key that's meant for it.
- A peg goes in at the cursor, if it's a person's turn and the square is free.
- Undo gives back exactly the game or match from before a person's last peg, even after the result
  or from game 2. If no person has a peg, it takes nothing back.
- A swap is accepted exactly when you're playing the computer, have no peg on the board and aren't
  in game 2. It changes your color, empties the frame and leaves nothing to undo. The computer's
  level, the type of play, the cursor and the preview stay as they are.
- Game 2 starts, if the match is between its games.
- The menu starts another game or match.

What's under way is never quit or replaced, unless `y` answers the question about just that. This
leaves out Ctrl-C, signals and a closed terminal, which end the program at once. Until you start
another, nothing happens to the game or match, or to what undo gives back, behind the menu or the
question.

**The computer** never moves for a person, nor a person for it. While the board shows its turn, the
timer for its pause is set, and when that runs out it's asked for its move. It always comes up with
a free square, and no other would guarantee it a greater lead in that game, as far ahead as its
level looks. After its peg, you can't press one against it until another timer has run out.

The proofs show that a wrong key never changes a game. They don't show that the right key always
works, or that it does nothing extra to the cursor, the preview or the menu. Nor do they cover
what's on the screen, or how long the computer thinks. They trust the terminal library to say which
key was pressed and which timer ran out, and assume that there's enough memory and stack.

## What's only tested
`stet test --thorough --scripts` runs the tests. They check the following, which isn't proved.

- **Each key does its job, and the computer's pause ends.** Random keys and pauses, from every stage
  of a game or match, are compared with a plain model after each step. Each capital is compared with
  its small letter on every screen. Other tests time the pause, and check that pastes do nothing.
- **The screen says the right things.** At 80 by 22, the same comparison covers the board, every
  word of the panel, the squares that flash, the offer of `c`, the menu's choices and the question.
  That includes that the forecast and the preview show the move that a peg then makes.
- **The picture is right.** Random boards check each peg, holder and color, the film, the walls and
  the labels. With 16 colors, 256 or more, they check that a flash changes a square's background,
  and that no peg or mark has the color of its background.
- **Space and Enter do nothing while the computer thinks.** With random keys and up to 5 s of
  thinking, no other key is lost, and both work 0.2 s after its peg appears.
- **The levels differ.** They look one, two and four pegs ahead, each beats the one below it in
  sample games, and their games vary.
- **The program starts, quits and puts the terminal back.** The example above runs as it's shown.

The tests also compare the film with a separate model, and each level's moves with a separate
search at its full depth.

## Files
The tests of a file such as src/menu.stet are beside it, in src/menu.tests.

| File | What it has |
|-|-|
| src/grid.stet | The squares, and the edges between them |
| src/film.stet | The pegs and the shortest film, whose lemmas are in src/proofs/film.stet |
| src/game.stet | Turns and the result |
| src/contest.stet | A single game or a match: the players' colors, their totals and the match's result |
| src/computer.stet | The computer's search, whose lemmas are in src/proofs/computer.stet |
| src/app.stet | The state of the interface, and what a peg, an undo or a swap does to it |
| src/main.stet | The command line, and taking over the terminal |
| src/view.stet | The choice of screen, and the claims about which key may do what |
| src/menu.stet | The menu and its keys |
| src/question.stet | Quitting or starting afresh, and the question that may come first |
| src/board.stet | The board's screen and its keys |
| src/panel.stet | The words beside the board |
| src/picture.stet | Painting the board |
| src/computer_turn.stet | The computer's pause, and the lock on Space and Enter after its peg |
| src/keys.stet | How every screen reads keys |
| src/widgets.stet | The styles and the widget that the screens share |
| src/undo.tests, src/swap.tests, src/matches.tests, src/window.tests | The tests of subjects that span several files |
| src/readme.tests | The test of the example above |
| src/harness.tests | The helpers for the interface's tests, and when to use which |
| src/model.tests | The plain model that those helpers compare the interface with |
| src/samples.tests | The whole games that tests play |
| test/run.stet | A script that types into the built program on a terminal |
