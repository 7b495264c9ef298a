# Notes

## Open questions
None.

## Rules that must always hold
1. A card enters or leaves my deck only through a purchase, a removal, a swap or a bruise, and each of those is in the log, which is only ever added to. The same goes for Basalt's. An `undo` is logged as the opposite purchase or removal.
2. Shuffling never loses or duplicates one of my cards.
3. The computer may count my cards, but it never knows my hand, my draw order or the move that I'm about to reveal, unless all my cards are the same. That holds when we spar, too.
4. Equal shoves always lock horns and swap owners, and nothing else does. A clash treats both of us alike.
5. Only a defeat bruises me, and a bruise never wins me anything.
6. Nobody spends ferns that they don't have, and a refused command costs me nothing.
7. I always have a full hand to play from, and the season ends with a report that matches both decks.
8. Practice (`odds`, `try` and `spar`) never changes the season. With it or without it, the same real moves give the same deals, offers, choices by Basalt, log and report.
9. Practice never gives away Basalt's real hand, or either real draw order.
10. `undo` leaves me just the cards, ferns and offers that I had before that order, so I can never gain by it. Every later deal, shuffle, offer and choice by Basalt is what it would have been had I never placed the order.
11. `undo` never changes Basalt's deck or ferns, or the score.
12. No line that I type in a spar changes or ends the season.
13. An order that I took back leaves no trace in the season or its report, but for its two lines in the log.

## Other rules
- Both sides start with the same ten cards, and both decks are shuffled and dealt afresh for each bout.
- The discards are shuffled back in before a draw that would leave fewer than two cards, or when the rest of the hand and the draw pile are all the same card. They include the card just played, which may come straight back.
- A swapped card goes to its new owner's discards, so it can come up again in the same bout. Two copies of the same shove swap too, and that's logged.
- Two displays both land. A bout that ends level is a draw, with no bruise and no hearts for a win.
- A lesson is only an offer. Basalt may turn it down, and a bout in which you play only bruises teaches it nothing.
- When moves of the same price could be learned, those that `cards` lists first are.
- Each offer can be bought once by each side, not counting a purchase that was taken back, and lasts for one break. A learned move costs at least one fern. Bruises can't be bought or learned.
- Dropping any card costs two ferns, and is refused if the deck would have fewer than ten cards. Unspent ferns are kept.
- A card that you only bought and took back has no row in the report. One that you really bought and really dropped counts under both.
- A deck may be all copies of one card, such as ten bruises, though counting then gives its hand away.
- Basalt shops first, and you see what it did. It may save ferns even in the last break. There's no shopping after the last bout.
- If hearts and wins are both level, Magnolia chooses neither.
- The end of the input ends the season, even in a spar, as `quit` does outside one: the report so far is printed, nobody is chosen, and the exit code is 0. Nothing is saved.
- Commands ignore case and extra spaces. The same seed and the same lines give the same output, practice included.
- The figures of `odds` and `try` have a sign and one decimal. Halves round away from zero, and what rounds to zero is `+0.0`.
- `try` puts the highest printed figure first. Ties go to purchases before drops, and then by the order of `cards`.
- Until you really place an order, take one back or type `next`, plans that lead to the same deck get the same figure, however often you ask or spar.
- A plan's orders are checked in turn, as if you were placing them. The first that would be refused gives its usual refusal, and nothing is tried. A plan that can't be read is no command, even in a bout or a spar. A plan is printed in the order typed, in lower case.
- Between bouts, `odds` answers as `1` does. In a real bout, `try` and `spar` answer as `next` does. Outside a spar, `stop` is refused.
- Each spar is shuffled afresh, and its hearts start at 0. Its swaps last until it ends. In it, `odds` and `decks` show the copies, `log` is about the real season, `quit` is the same as `stop`, and `buy`, `drop`, `undo`, `next`, `try` and `spar` are refused.
- A spar's last clash is followed by the ring, its score and the break, and `stop` by just the score and the break. The score includes the six hearts for a win, unless you stopped.
