# The Soap Film Border
A territory game for the terminal. You and a friend, or the computer, take turns pressing pegs into
a frame of 9 squares by 7. After each peg, a soap film settles along the shortest border that keeps
the two colors apart, and the walls cost it nothing. After ten pegs each, whoever holds more squares
wins.

        a   b   c   d   e   f   g   h   i
      ╔═══════════════════════════════════╗
    1 ║[+]  +   + ╎ ·   ·   · ╎ ~   ~   ~ ║    ● ■  red's and blue's pegs
      ║           ╎           ╎           ║    + ~  the squares that they hold
    2 ║ +   +   ● ╎ ·   ·   · ╎ ■   ~   ~ ║    ·    neutral: equally short films
      ║           ╎           ╎           ║         disagree about this square
    3 ║ +   +   + ╎ ·   ·   · ╎ ~   ~   ~ ║
      ║           ╎           ╎           ║    ━━━  film between red and blue
    4 ║ +   +   ● ╎ ·   ·   · ╎ ■   ~   ~ ║    ╌╌╌  the limits of where the film
      ║   ┏━━━┭╌╌╌╯           ╎           ║         could lie
    5 ║ + ┃(■)╎ ·   ·   ·   · ╎ ~   ~   ~ ║
      ║   ┗━━━┵╌╌╌╮           ╎           ║    [ ]  the cursor
    6 ║ +   +   ● ╎ ·   ·   · ╎ ■   ~   ~ ║    ( )  the last peg
      ║           ╎           ╎           ║
    7 ║ ●   +   + ╎ ·   ·   · ╎ ~   ~   ~ ║
      ╚═══════════════════════════════════╝

## Playing
It needs a terminal of 80 columns by 22 rows.

    stet build
    tmp/main

At the menu, `1`, `2` or `3` starts a game against the computer, and `f` one against a friend.

| Key | What it does |
|-|-|
| Arrows, or `h` `j` `k` `l` | Move the cursor. The panel says what a peg there would score |
| Space or Enter | Press a peg |
| `p` | Preview the film that a peg at the cursor would make |
| `u` or Backspace | Take back a peg |
| `m` or Esc | Open the menu, for the rules or a new game |
| `q` | Quit |

A bubble costs the film four edges in the open, three by a wall and two in a corner. So spread your
pegs until going around them all is shorter than bubbling each one.

## What's proved
For every arrangement of pegs:
- No way of dividing the squares between the two colors' pegs has a shorter border than the film.
- Rival pegs are never on the same side, and a peg's square is always its owner's.
- A square is held exactly when every shortest film puts it on that side. The rest are neutral.
- Settling the film always comes to an end.

For every game:
- Red starts, the colors alternate, and neither gets more than ten pegs.
- A move is accepted exactly when its square is free and a peg is left. It adds that one peg, and a
  refused move changes nothing.
- There's a result exactly when both have played ten pegs. Whoever holds more squares wins, and
  otherwise it's a draw.

## What's only tested
The drawing, the numbers on the screen, the keys, undo, the preview and the computer's play. The
tests also compare the film with a separate model, and the computer's moves with a search of every
line. That the computer picks a free square is checked on every move.

## Files
| File | What it has |
|-|-|
| src/grid.stet | The squares, and the edges between them |
| src/film.stet | The pegs and the shortest film, whose lemmas are in src/proofs/film.stet |
| src/game.stet | Turns and the result |
| src/computer.stet | The computer's search |
| src/app.stet | The state of the interface |
| src/view.stet, src/menu.stet | The screens and their keys |
| src/picture.stet | Painting the board |
| test/run.stet | Types into the built program on a terminal |
