# Notes

## Rules that must always hold
1. No film that separates the two colors is shorter than the one on the board. Walls cost nothing.
2. Rival pegs never share a region.
3. A square is mine only if every shortest film puts it on my side. Otherwise it's my rival's by the
   same rule, or it's neutral and scores for nobody.
4. We take turns and get exactly ten pegs each in a game. A peg is never moved or covered, and a
   refused move doesn't cost me my turn.
5. After a game's last peg, and no sooner, whoever holds more squares wins that game.
6. I never move for the computer, and it never moves for me.
7. Undo gives me back exactly the game or match from before my last peg: the game, its board, the
   colors and the totals.
8. The forecast and the preview show what pressing the peg then gives. Neither they, the cursor nor
   opening the menu changes the game or match.
9. In a match I play each color once, and my total is exactly my own squares from the two games,
   never my rival's.
10. A match has a result after game 2's last peg and no sooner, and the greater total wins.
11. `c` never takes away a peg of mine.
12. After a swap I face the same computer, at the same level.
13. A game or match that's under way is never quit or replaced by a key, other than Ctrl-C, unless I
    answer `y` to the question.
14. Being asked, and declining, leave the game or match and what undo gives back exactly as they
    were.
15. A peg key pressed on the computer's turn never presses my peg.

## Other rules that a player would notice
- The frame is 9 squares by 7. Small frames hardly ever swing, and on large ones a single last peg
  takes nearly everything. Odd sides leave a center square, so mirroring can't force a draw.
- The opponent is a friend at the same keyboard, or the computer.
- Red always goes first.
- A peg may go in any square without one, even in the rival's territory. That's how bubbles form.
- An empty frame is all neutral, and the first peg holds every square until the reply.
- Equally many squares are a draw, and so are equal totals. A peg's own square counts.
- Keys count in their order. So during the computer's pause, Space right behind a `u` or `c` that
  gives you the turn presses your peg.
- The moment after the computer's peg in which Space and Enter are ignored runs on through an undo,
  a swap, the menu or a new game. It never applies between friends.
- The menu keeps the game or match until another is started.
- The computer waits behind the menu or the question, and then takes a whole pause again.
- Undo takes back a person's last peg and the computer's reply to it, even after the result.
- A preview changes only the picture of the board, and ends when a person's peg is accepted or game
  2 starts. The computer's peg doesn't end it.
- The squares that a peg makes change hands flash, in white on a brighter background, with 16 colors
  or more. No peg or mark ever has the color of its background.
- The reason for a refused peg is shown until a key for the cursor, a peg or undo is pressed, `c`
  swaps the colors or game 2 starts.
- A key that arrives along with an Esc is dropped, and only the Esc counts. A terminal sends the
  same for Alt and that key, and a stray Alt-y mustn't throw a game away.

Swapping colors:
- Against the computer, `c` on the board swaps the colors while you have no peg in the game or
  match, as often as you like and also after undoing your pegs. At any other time, in game 2 and
  between friends, it does nothing. The board's screen offers `c` exactly when it would swap.
- The game begins again on an empty frame, without the computer's opening peg. If the computer is
  now Red, it opens after a whole pause. Otherwise it waits for your peg.
- A swap keeps the type of play, the cursor, the preview and the menu's choices. Undo doesn't take
  it back.

In a match:
- The program opens with a single game chosen. In the menu, neither `t` nor `c` affects what's
  already started.
- Against the computer you have your chosen color in game 1, unless you swap, and the other color in
  game 2. It keeps its level throughout.
- When game 1 ends, its board and tally stay until `n` starts game 2. At any other time, and in the
  menu, `n` does nothing.
- Game 2 begins on an empty frame, with the cursor in the center and the preview off.
- The board's screen always shows which game this is, who has each color and both totals. In game 2
  the forecast gives the totals too. A single game shows nothing of matches.
- When no person has a peg in game 2, undo returns to game 1 as it was before a person's last peg.
  Game 2 is then forgotten. As with any undo, the cursor and the preview stay as they are.
