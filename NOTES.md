# Notes

## Rules that must always hold
1. A card enters or leaves either deck only through a purchase, a removal, a swap or a bruise. Each of those is in the log, which is only ever added to. An `undo` counts as the opposite purchase or removal.
2. Shuffling never loses or duplicates a card.
3. Hands and draw orders stay secret. Basalt may count my cards, but it never knows my hand, my draw order or the move that I'm about to reveal, even in a spar, unless all my cards are the same. Practice never gives away Basalt's real hand, or either real draw order.
4. Equal shoves always lock horns and swap owners, and nothing else does. A clash treats both of us alike.
5. Only a defeat bruises me, and a bruise never wins me anything.
6. Nobody spends ferns that they don't have, and a refused command costs me nothing.
7. I always have a full hand to play from, and the season ends with a report that matches both decks.
8. Practice (`odds`, `try`, `spar` and any line that I type in a spar) never changes or ends the season. With it or without it, the same real moves give the same deals, offers, choices by Basalt, log and report.
9. An order that I take back leaves no trace but its two lines in the log, so I can never gain by `undo`. I have just the cards, ferns and offers that I had before the order. Basalt's deck and ferns, the score, the report, and every later deal, shuffle, offer and choice by Basalt are what they would have been had I never placed it.

## Other rules
**Bouts**
- Both sides start with the same ten cards, and both decks are shuffled and dealt afresh for each bout.
- The discards are shuffled back in before a draw that would leave fewer than two cards, or when the rest of the hand and the draw pile are all the same card. They include the card just played, which may come straight back.
- A swapped card goes to its new owner's discards, so it can come up again in the same bout. Two copies of the same shove swap too, and that's logged.
- Two displays both land. A bout that ends level is a draw, with no bruise and no hearts for a win.

**Breaks**
- Basalt shops first, and you see what it did. It may turn a lesson down, and may save ferns even in the last break. There's no shopping after the last bout.
- When moves of the same price could be learned, those that `cards` lists first are. Bruises can't be bought or learned, so a bout in which you play only bruises teaches Basalt nothing.
- Each offer lasts for one break, and each side can buy it once.
- A deck may be all copies of one card, such as ten bruises.

**Practice**
- The figures of `odds` and `try` have a sign and one decimal. Halves round away from zero, and what rounds to zero is `+0.0`.
- `try` ranks orders by their printed figures. Ties go to purchases before drops, and then by the order of `cards`.
- Until you really place an order, take one back or type `next`, plans that lead to the same deck get the same figure, however often you ask or spar.
- A plan gets the usual refusal of its first order that can't be placed, and then nothing is tried. A plan that can't be read is no command, even in a bout or a spar. A plan is printed in the order typed, in lower case.
- Between bouts, `odds` is refused as a move is. In a real bout, `try` and `spar` are refused as `next` is. Outside a spar, `stop` is refused.
- A spar's hearts start at 0, and its swaps last until it ends. In it, `odds` and `decks` show the copies, `log` is about the real season, and `buy`, `drop`, `undo`, `next`, `try` and `spar` are refused.
- A spar's last clash is followed by the ring, its score and the break, and `stop` by just the score and the break. The score includes the six hearts for a win, unless you stopped.

**Commands and the report**
- Commands ignore case and extra spaces.
- The end of the input ends the season, even in a spar, as `quit` does outside one: the report so far is printed, nobody is chosen, and the exit code is 0. Nothing is saved.
- In the report, a card that you really bought and really dropped counts under both.
- If hearts and wins are both level, Magnolia chooses neither.
