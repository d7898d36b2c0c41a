# Notes

## Open questions about the spec
- **How large is the frame?** It's 9 squares by 7. In trial games between computer players, small
  frames hardly ever swung, and on large ones a single last peg took nearly everything. Odd sides
  leave a center square, so the second player can't force a draw by mirroring.
- **Who is the opponent?** Either a friend at the same keyboard, or the computer.
- **May a peg go in the rival's territory?** Yes, in any square without a peg. That's how bubbles form.
- **Who holds the frame before both colors are in it?** No film is needed, so the first peg holds
  every square until the reply. An empty frame is all neutral.
- **What if both hold equally many squares?** It's a draw. A peg's own square counts.
- **Should the computer's peg end a preview?** It doesn't. So a preview that's turned on during the
  computer's turn shows the next peg's film as soon as the reply is in, and not the reply's own.
- **Should a key that arrives along with an Esc count?** A terminal sends the same for Alt and that
  key. Either way the menu opens or closes, and the key is dropped. If it counted, a quick Esc and
  `f` would start a new game, but a stray Alt-f or Alt-1 would throw one away.

## Rules that must always hold
1. No film that separates the two colors is shorter than the one on the board. Walls cost nothing.
2. Rival pegs never share a region.
3. A square is mine only if every shortest film puts it on my side. Otherwise it's my rival's by the
   same rule, or it's neutral and scores for nobody.
4. We take turns and get exactly ten pegs each. A peg is never moved or covered, and a refused move
   doesn't cost me my turn.
5. After the last peg, and no sooner, whoever holds more squares wins.
6. I never move for the computer, and it never moves for me.
7. Undo gives me back exactly the game from before my last peg.
8. The forecast and the preview show what pressing the peg then gives. Neither they, the cursor nor
   opening the menu changes the game.

## Other rules that a player would notice
- Red always goes first.
- While it's the computer's turn, pressing a peg does nothing. The menu pauses the computer, and
  keeps the game until another is started.
- Undo takes back a person's last peg and the computer's reply to it, even after the game has ended.
- A preview changes only the picture of the board, and ends when a person's peg is accepted.
- The reason for a refused peg is shown until a key for the cursor, a peg or undo is pressed.
