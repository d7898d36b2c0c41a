# Notes

## Rules that must always hold
1. Rival pegs never share a region, and no film that separates them is shorter than the one on the
   board. Walls cost nothing.
2. A square is mine only if every shortest film puts it on my side. Otherwise it's my rival's by the
   same rule, or it's neutral and scores for nobody.
3. We take turns and get exactly ten pegs each in a game. A peg is never moved or covered, and a
   refused move doesn't cost me my turn.
4. A result comes after the last peg, and no sooner. Whoever holds more squares wins a game, and the
   greater total after game 2 wins a match.
5. In a match I play each color once, and my total is exactly my own squares from the two games,
   never my rival's.
6. I never move for the computer, and it never moves for me. A peg key that's pressed on its turn
   never presses my peg.
7. Undo gives me back exactly the game or match from before my last peg: the game, its board, the
   colors and the totals.
8. The forecast and the preview show what pressing the peg then gives.
9. The forecast, the preview, the cursor, opening the menu, and being asked the question and
   declining all leave the game or match, and what undo gives back, exactly as they were.
10. A swap never takes away a peg of mine, and afterward I face the same computer, at the same level.
11. A game or match that's under way is never quit or replaced by a key, other than Ctrl-C, unless I
    answer `y` to the question.

## Other rules that a player would notice
- An empty frame is all neutral, and the first peg holds every square until the reply.
- The program opens with a single game chosen. The menu's `t` and `c` apply only to what's started
  next, and a swap on the board doesn't change them.
- The board's screen offers `c` exactly when it would swap, which it does as often as you like, and
  also after you've undone your pegs.
- The computer takes a whole pause after a swap that makes it Red, and after the menu or the
  question.
- Keys count in their order. So during the computer's pause, Space right behind a `u` or `c` that
  gives you the turn presses your peg.
- The moment after the computer's peg in which Space and Enter are ignored runs on through an undo,
  a swap, the menu or a new game. It never applies between friends.
- A preview changes only the picture of the board. It ends when a person's peg is accepted or game 2
  starts, and not at the computer's peg or an undo.
- Game 2 starts with the cursor in the center, and the computer at its level from game 1. An undo
  doesn't move the cursor, even back into game 1.
- A single game shows nothing of matches.
- The squares that a peg makes change hands flash, in white on a brighter background, with 16 colors
  or more.
- The reason for a refused peg is shown until a key for the cursor, a peg or undo is pressed, `c`
  swaps the colors or game 2 starts.
- A key that arrives along with an Esc is dropped, and only the Esc counts. A terminal sends the
  same for Alt and that key, and a stray Alt-y mustn't throw a game away.
