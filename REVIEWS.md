# Reviews

## 2027-01-07, after `c` on the board (0d02330)
No bug found.

### What was tried
All of it was typed into the built program, on a terminal of 80 by 22.
- 40 random games and matches played to their end, about 7,000 steps, with a friend and at each
  level. They mixed pegs, refusals, undo, swaps, previews and the menu. After each step the board,
  scores, film's length, totals, forecast, result and offer of `c` agreed with a model written apart
  from the program, and nothing was cut off.
- The ticket's seven cases, and the position drawn in README.md. `c` in game 2, and after undoing
  from there to the start of game 1. Undoing a drawn match past its first peg. 10,001 swaps at once.
- Swapping, undoing and opening the menu during the computer's pause and as it ends. Each new pause
  was whole, no reply was lost, and no square was left flashing.
- Esc along with other keys, stray bytes, pastes, the mouse, resizing from 1 by 1 to 300 by 100,
  NO_COLOR, Ctrl-Z and `fg`, signals, and no terminal at all.

### For the owner to decide
- **Space just before the hard computer's peg is played, not ignored.** Press `3`, Space and `l`,
  and Space again 0.925 s later, while the screen still says that the computer is to play. Its reply
  appears, and then your peg at f4, on a board that you haven't seen. NOTES.md says that pressing a
  peg does nothing on the computer's turn. This is ordinary typing ahead, and `u` takes it back. It
  lasts only while the computer thinks, which the proofs don't limit: at most about 0.1 s in 120
  hard replies.
- **One key can end a match for good.** `q` quits, and `1`, `2`, `3` or `f` in the menu starts
  afresh, without asking. Undo has no redo, so holding `u` unwinds both games. It looks deliberate.
- **A paste whose end never arrives leaves the keys dead.** After `ESC [200~` alone, neither `q` nor
  Ctrl-C did anything. Whole pastes are ignored, as they should be, and only a faulty terminal or
  connection would send half of one.

The open question in NOTES.md, `c` in game 2, costs a player nothing: `c` isn't offered there and
changes nothing.
