# The Soap Film Border
A territory game for the terminal. You and a friend, or the computer, take turns pressing pegs into
a frame of 9 squares by 7. After each peg, a soap film settles along the shortest border that keeps
the two colors apart, and the walls cost it nothing. After ten pegs each, whoever holds more squares
wins.

        a   b   c   d   e   f   g   h   i
      ╔═══════════════════════════════════╗
    1 ║[+]  +   + ╎ ·   ·   · ╎ ~   ~   ~ ║    ● ■  red's and blue's pegs
      ║           ╎           ╎           ║    + ~  the squares that they hold
    2 ║ +   +   ● ╎ ·   ·   · ╎ ■   ~   ~ ║    ·    neutral: equally short films
      ║           ╎           ╎           ║         disagree about this square
    3 ║ +   +   + ╎ ·   ·   · ╎ ~   ~   ~ ║
      ║           ╎           ╎           ║    ━━━  film between red and blue
    4 ║ +   +   ● ╎ ·   ·   · ╎ ■   ~   ~ ║    ╌╌╌  the limits of where the film
      ║   ┏━━━┭╌╌╌╯           ╎           ║         could lie
    5 ║ + ┃(■)╎ ·   ·   ·   · ╎ ~   ~   ~ ║
      ║   ┗━━━┵╌╌╌╮           ╎           ║    [ ]  the cursor
    6 ║ +   +   ● ╎ ·   ·   · ╎ ■   ~   ~ ║    ( )  the last peg
      ║           ╎           ╎           ║
    7 ║ ●   +   + ╎ ·   ·   · ╎ ~   ~   ~ ║
      ╚═══════════════════════════════════╝

## Playing
It needs a terminal of 80 columns by 22 rows.

    stet build
    tmp/main

At the menu, `1`, `2` or `3` starts a game against the computer, and `f` one against a friend.
Before that, `t` switches between a single game and a match, and `c` changes your color.

| Key | What it does |
|-|-|
| Arrows, or `h` `j` `k` `l` | Move the cursor. The panel says what a peg there would score |
| Space or Enter | Press a peg |
| `p` | Preview the film that a peg at the cursor would make |
| `u` or Backspace | Take back a peg |
| `c` | Swap colors with the computer and begin again, while you have no peg in the game or match |
| `n` | Start game 2 of a match, once game 1 has ended |
| `m` or Esc | Open the menu, for the rules or a new game |
| `q` | Quit |

A capital does just what its small letter does, on every screen.

A game or match is under way while a person has a peg in it and it has no final result, which
includes the time between a match's games. Quitting or starting another then asks first. `y` goes
ahead, and `n` or Esc takes you back to where you were. Other keys do nothing there, but Ctrl-C
still ends the program at once, and Ctrl-Z suspends it.

Space and Enter do nothing on the computer's turn. One pressed while it thinks can't be told from
one pressed just after, so they're also ignored for 0.15 s after its peg appears. They work again
within 0.2 s, and no other key is lost.

Pasted text is ignored. If the end of a paste never arrives, the keys after it are swallowed too,
even Ctrl-C, since they can't be told from pasted text.

A bubble costs the film four edges in the open, three by a wall and two in a corner. So spread your
pegs until going around them all is shorter than bubbling each one.

## Matches
Between casual players, whoever has the last peg usually wins. So the fair way to play is a match:
two games with the colors swapped, which gives both players a last peg.

- Red starts both games. Between friends, Player 1 is Red in game 1 and Player 2 in game 2. Against
  the computer, you have your chosen color in game 1, unless you swap with `c` before your first
  peg. You can't swap in game 2.
- When game 1 ends, its board stays until you press `n`.
- Your total is the squares that you hold now, and in game 2 also those that you held when game 1
  ended. The panel shows both totals, and in game 2 so does the forecast.
- After game 2 the greater total wins, whoever won each game. Equal totals are a draw.
- Undo runs back through the whole match. Going back into game 1 forgets game 2.

## What's proved
For every arrangement of pegs:
- No way of dividing the squares between the two colors' pegs has a shorter border than the film.
- Rival pegs are never on the same side, and a peg's square is always its owner's.
- A square is held exactly when every shortest film puts it on that side. The rest are neutral.
- Settling the film always comes to an end.

For every game:
- Red starts, the colors alternate, and neither gets more than ten pegs.
- A move is accepted exactly when its square is free and a peg is left. It adds that one peg, and a
  refused move changes nothing.
- There's a result exactly when both have played ten pegs. Whoever holds more squares wins, and
  otherwise it's a draw.

For every match:
- Game 2 starts on an empty frame, and only after game 1's last peg. A single game has no game 2.
- Each player is Red in one game and Blue in the other.
- A player's total is exactly their own squares from the games so far.
- There's a result exactly when game 2's last peg is in. The greater total wins, and otherwise it's
  a draw. So two games that end alike are always a draw.

At the keyboard:
- A person never moves for the computer, nor the computer for a person.
- Pressing a peg adds just that peg, at the cursor, if it's a person's turn and the square is free.
  Otherwise the game stays as it is. That the forecast and the preview show the same move is only
  tested.
- Undo gives back exactly the game or match from before a person's last peg, with its colors and
  totals, even after the result or from game 2. If no person has a peg, it takes nothing back.
- A swap is accepted exactly when you're playing the computer, have no peg on the board and aren't
  in game 2. It changes your color and empties the frame, and leaves nothing to undo. The computer's
  level, the type of play, the cursor and the preview stay as they are.
- A swap never takes away a peg of yours, and nothing else changes which player the computer is
  during a game or match.
- On the board, only Space, Enter, `u`, Backspace, `c`, `n` and the computer's reply change a game
  or match. Moving the cursor and previewing never do.
- The menu leaves a game or match as it is, unless `1`, `2`, `3` or `f` starts another.
- A game or match that's under way is never quit or replaced, unless `y` answers the question about
  just that. This leaves out Ctrl-C, signals and a closed terminal, which end the program at once.
- Being asked, and declining, leave the game or match and what undo gives back exactly as they were.
  The computer doesn't move during the question.
- After the computer's peg, you can't press one against it until a timer has run out. That this
  catches every key pressed while it thought is only tested.
- Only Space or Enter presses a person's peg, and only `u` or Backspace takes one back. Only `c`
  swaps with the computer. Only `n` starts game 2, and only between the games.
- While the board shows the computer's turn, the timer for its reply is set. When that runs out, the
  computer is asked for its move.

For the computer, in every position:
- Asked for its move, it always comes up with one, in a free square.
- No other square would guarantee it a greater lead in that game, as far ahead as its level looks.

## Where the proofs stop
They show what a peg, an undo and a swap do, and that a wrong key never causes one. They don't show
that the right key always works, or that it does nothing extra to the cursor, the preview or the
menu. Nor do they cover what's on the screen, or how long the computer thinks. They trust the
terminal library to say which key was pressed and which timer ran out, and assume that there's
enough memory and stack.

## What's only tested
- **That each key does its job, and that the computer's pause ends.** Random keys and pauses, from
  every stage of a game or match, are compared with a plain model after each step. Other tests
  check that the computer takes a whole pause after a swap, and that a swap leaves the menu alone.
  Each capital is compared with its small letter on every screen.
- **Keys pressed while the computer thinks.** With random keys and up to 5 s of thinking, Space and
  Enter do nothing, no other key is lost, and both work 0.2 s after its peg appears.
- **What the screen says.** The same test compares the board and every word beside it, at 80 by 22:
  the scores, the totals and whose they are, the film's length, the result, the forecast and the
  preview. It also compares the squares that flash, the offer of `c`, the menu's choices and the
  question.
- **The picture.** Random boards check each peg, holder and color, solid and dashed film, the
  joints, the walls and the labels. With 16 colors, 256 or more, they check that a flash changes a
  square's background, and that no peg or mark has the color of its background.
- **The computer's levels.** They look one, two and four pegs ahead, each beats the one below it in
  sample games, and their games differ.
- **Starting, quitting and putting the terminal back.**

The tests also compare the film with a separate model, and each level's moves with a separate
search at its full depth.

## Files
| File | What it has |
|-|-|
| src/grid.stet | The squares, and the edges between them |
| src/film.stet | The pegs and the shortest film, whose lemmas are in src/proofs/film.stet |
| src/game.stet | Turns and the result |
| src/contest.stet | A single game or a match: the players' colors, their totals and the match's result |
| src/computer.stet | The computer's search, whose lemmas are in src/proofs/computer.stet |
| src/app.stet | The state of the interface |
| src/view.stet, src/menu.stet | The board's screen and the menu, and their keys |
| src/question.stet | Quitting or starting afresh, and the question that may come first |
| src/keys.stet | How every screen reads letters and Esc |
| src/picture.stet | Painting the board |
| src/model.tests | The plain model of the interface that src/view.tests compares it with |
| src/samples.tests | Whole games that the tests of matches play |
| test/run.stet | Types into the built program on a terminal |
