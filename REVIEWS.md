# Reviews

## 2027-01-07, after `c` on the board (0d02330)
No bug found.

### What was tried
All of it was typed into the built program, on a terminal of 80 by 22.
- 40 random games and matches played to their end, about 7,000 steps, with a friend and at each
  level. They mixed pegs, refusals, undo, swaps, previews and the menu. After each step the board,
  scores, film's length, totals, forecast, result and offer of `c` agreed with a model written apart
  from the program, and nothing was cut off.
- The ticket's seven cases, and the position drawn in README.md. `c` in game 2, and after undoing
  from there to the start of game 1. Undoing a drawn match past its first peg. 10,001 swaps at once.
- Swapping, undoing and opening the menu during the computer's pause and as it ends. Each new pause
  was whole, no reply was lost, and no square was left flashing.
- Esc along with other keys, stray bytes, pastes, the mouse, resizing from 1 by 1 to 300 by 100,
  NO_COLOR, Ctrl-Z and `fg`, signals, and no terminal at all.

### For the owner to decide
- **Space just before the hard computer's peg is played, not ignored.** Press `3`, Space and `l`,
  and Space again 0.925 s later, while the screen still says that the computer is to play. Its reply
  appears, and then your peg at f4, on a board that you haven't seen. NOTES.md says that pressing a
  peg does nothing on the computer's turn. This is ordinary typing ahead, and `u` takes it back. It
  lasts only while the computer thinks, which the proofs don't limit: at most about 0.1 s in 120
  hard replies.
- **One key can end a match for good.** `q` quits, and `1`, `2`, `3` or `f` in the menu starts
  afresh, without asking. Undo has no redo, so holding `u` unwinds both games. It looks deliberate.
- **A paste whose end never arrives leaves the keys dead.** After `ESC [200~` alone, neither `q` nor
  Ctrl-C did anything. Whole pastes are ignored, as they should be, and only a faulty terminal or
  connection would send half of one.

The open question in NOTES.md, `c` in game 2, costs a player nothing: `c` isn't offered there and
changes nothing.

## 2027-01-08, a second look at the same code (827cd1c)
No bug found.

### What was tried
This looked where the review above didn't, again in the built program at 80 by 22.
- The computer's choices, in 60 whole matches at each level and color, against a player who filled
  rows, mirrored, looked one or two pegs ahead, or tried to lose. All 1,200 replies were best moves
  by a search written apart from the program, and each board and match result agreed with it. Hard
  thought for about 0.1 s at most.
- Games built for extremes, with each peg previewed first: a film of 40 edges, a draw at 10 squares
  each, and 53 to 10 for either color.
- Other forms of keys: application-mode arrows, the keypad's Enter, CR LF, modified arrows, function
  keys, old-style mouse reports and other alphabets. Floods of arrows and wheel reports while hard
  thought, and keys cut in two.
- An undo and a peg, or a new game and a peg, sent at once during the pause. The first pair also at
  30 moments around hard's reply. 30,000 pegs and undos, which left it at about 3 MB.
- A few moves in tmux, other values of TERM, arguments, redirected input and output, and closing the
  terminal in mid-game.

### For the owner to decide
- **A connection that stalls in the middle of a key can throw a match away.** Press `t`, `f` and
  Space. Send Delete, `ESC [3~`, with a gap of 60 ms or more after its first or second byte. The
  first part opens the menu, the `3` starts afresh against hard, and `u` brings nothing back.
  Ctrl-Right (`ESC [1;5C`) and the wheel (`ESC [<64;12;3M`) do the same with their `1`. A plain arrow
  only opens the menu. It isn't counted as a bug, since the same bytes could be typed, and it
  happened only with a gap put there on purpose: never at 40 ms, or in the floods above. It adds to
  the question above, of ending a match without asking.
- **With 16 colors, squares that Red wins don't flash.** With TERM=xterm, press `f` and Space. They
  have the same background during the flash as after it, and their marks are dim red on red. The
  film and the scores still show who holds what.
- **Caps Lock turns the letter keys off,** with no hint: `U`, `P`, `M` and `Q` do nothing.
