# Notes

## Open questions
SPEC.md is a short brief, so the cards, the prices and the scoring are ours. Two of its phrases can be read in more than one way.

- **How does a bout "teach your rival some of your moves"?** Cards may only enter a deck in four ways, and not every bout has a swap. So a lesson is an offer: after each bout, each side may buy the other's best moves from that bout at a discount. Basalt may turn the offer down, and a bout in which you play only bruises teaches it nothing.
- **May the computer work out your hand by counting?** It could, if your draw pile ran out or all your unseen cards were the same. We take "never knows" strictly, and shuffle the discards back in before either happens. That can't help if your whole deck is copies of one card, such as ten bruises, which we allow. Refusing the drops that lead there would cover most such decks, but a swap can make one too.

## Rules that must always hold
1. A card enters or leaves my deck only through a purchase, a removal, a swap or a bruise, and each of those is in the log.
2. Shuffling never loses or duplicates one of my cards.
3. The computer may count my cards, but it never knows my hand, my draw order or the move that I'm about to reveal, unless all my cards are the same.
4. Equal shoves always lock horns and swap owners, and nothing else does. A clash treats both of us alike.
5. Only a defeat bruises me, and a bruise never wins me anything.
6. Nobody spends ferns that they don't have, and a refused command costs me nothing.
7. I always have a full hand to play from, and the season ends with a report that matches both decks.

## Other rules
- Both sides start with the same ten cards, and both decks are shuffled and dealt afresh for each bout.
- The discards are shuffled back in before a draw that would leave fewer than two cards, or when the rest of the hand and the draw pile are all the same card. They include the card just played, which may come straight back.
- A swapped card goes to its new owner's discards, so it can come up again in the same bout. Two copies of the same shove swap too, and that's logged.
- Two displays both land. A bout that ends level is a draw, with no bruise and no hearts for a win.
- When moves of the same price could be learned, those that `cards` lists first are.
- Each offer can be bought once by each side, and lasts for one break. A learned move costs at least one fern. Bruises can't be bought or learned.
- Dropping any card costs two ferns, and is refused if the deck would have fewer than ten cards. Unspent ferns are kept.
- Basalt shops first, and you see what it did. There's no shopping after the last bout.
- If hearts and wins are both level, Magnolia chooses neither.
- The end of the input is the same as `quit`: the report so far is printed, nobody is chosen, and the exit code is 0. Nothing is saved.
- Commands ignore case and extra spaces. The same seed and the same commands give the same season.
