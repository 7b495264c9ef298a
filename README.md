# Locked Horns
A deck-building duel between triceratops, played a line at a time in the terminal. You and Basalt, the computer, have seven bouts in which to win Magnolia's hearts.

    stet build
    tmp/main             # a new season
    tmp/main --seed 4    # the season with this number

## Playing
In each clash you both reveal one of three cards. Type `1`, `2`, `3` or the card's name.

    Clash 1 of 8.  Hearts: you 0, Basalt 0
    You | . . . . . . . >< . . . . . . . | Basalt   level
    Basalt may hold: nudge, jab, barge x2, hook, ram, sidestep x2, strut x2
      1  hook      shove, force 2: 3 paces
      2  jab       shove, force 1: 1 pace, can't be feinted
      3  ram       shove, force 3: 2 paces
    Play 1, 2 or 3.

- Shoves beat displays and weaker shoves, displays beat feints, and feints beat shoves, except that a jab or a trample beats a feint. A card that lands wins paces of ground, hearts or both.
- Shoves of equal force lock horns and swap owners for good, so meet Basalt's best with your worst.
- Whoever is ahead in paces after eight clashes wins the bout and six hearts, and the loser's deck gains a useless bruise. A lead of seven wins at once, and leaves two bruises.
- Between bouts you each get five ferns, to spend with `buy CARD` and `drop CARD` before you type `next`. Three cards are on offer to both of you. You each also learn the two dearest moves that the other just played, and may buy those for two ferns less, but at least one.
- Between bouts, `undo` takes back your latest order, and leaves you the cards, ferns and offers that you had before it. Every later deal is what it would have been without that order. Type `undo` again for the order before that. `next` makes a break's orders final. The log keeps an order that you took back, and adds a line such as `You took back buy ram.` The report counts neither.
- Basalt counts your cards, and tries out each possible purchase or removal in 600 simulated bouts. It leaves out any that would undo one of its orders in the same break.
- Magnolia chooses whoever has more hearts, or else more wins. The season report shows each bout, and how both decks changed.

At any time, type `decks`, `log`, `cards`, `rules`, `help` or `quit`, which ends the season unless you're sparring.

## Practicing
Practice is free, and never changes the season.

**`odds`**, during a bout or a spar, sets each card in your hand against each card that Basalt may hold. It counts every copy equally, bruises included, though Basalt seldom plays one. The paces and hearts are what your card would win less what Basalt's would, on average, without the hearts for winning the bout.

      1  hook: lands on 4 of 10, locks with 3, +0.6 paces, +0.0 hearts

**`try`**, between bouts, tries each order that you could place now, in 6,000 imagined bouts against Basalt's present deck, and lists the best first. That's ten times as many as Basalt imagines, and takes a second or two. Figures within about 0.3 of each other are too close to call. It scores the bouts as Basalt does its own, so a bruise counts as a heart and a half, and a swap as half a heart for each fern of difference in price.

    Hearts a bout better than your deck as it is:
      +1.7  buy trip (4 ferns)

**`try PLAN`** tries several orders together, as in `try buy ram drop bruise`, in as many bouts. It has to be a plan that you could really place, in that order.

**`spar`** or **`spar PLAN`**, between bouts, lets you play a practice bout against Basalt by hand, with freshly shuffled copies of both decks, yours changed by the plan. It ends when a bout would, or when you type `stop` or `quit`, and brings no bruises, ferns or lessons.

    Sparring over: paces 4-1, hearts 9-3. Nothing counts.

## What's proved
**The decks**
- Each deck always holds exactly its first cards, with the purchases, removals, swaps and bruises in the log. The log is only ever added to. No deal or reshuffle loses or duplicates a card.
- A clash logs a swap if the cards are equal shoves, then the loser's bruises if it ends the bout, then Basalt's orders if a break follows, and nothing else.
- A hand always has three cards. A bout starts with no discards, and they go back to the draw pile when drawing would leave fewer than two cards there, or the unplayed cards are all the same.

**What Basalt knows**
- Basalt may count your deck and your discards. But the card that it plays doesn't depend on which of the other cards are in your hand, on their order in your draw pile, or on the card that you reveal.
- Its shopping doesn't depend on what you still hold, or on your draw order.
- Counting never gives your whole hand away, unless all your cards are the same: there are at least five cards that Basalt can't see, and they aren't all alike.
- These proofs take one clash at a time, with any shopping after it. That Basalt's own deals and luck give it no hint of your cards is only tested.

**Bouts**
- A bout ends after eight clashes or at a lead of seven, and no sooner. The side that's ahead wins it and six hearts, and it's a draw only if the paces are level. The loser takes one bruise, or two for a rout.
- A bout's paces and hearts come from the cards that were played, by the same rule for both sides. A card wins something exactly when it lands, and a bruise wins nothing.
- A season ends at its seventh bout. Given each side's totals, Magnolia goes by hearts and then by wins.

**Ferns**
- Each side starts with none and gets five in each break. In every break, Basalt pays the price of each order that's logged for it. It never buys and drops the same card in one break. No order is free, and no bruise is on offer.
- Your order goes through exactly when you have the ferns, and the card is on offer or, for a drop, is in your deck of more than ten. It changes only your deck, and takes just its price, from you. A drop costs two ferns, and a learned move two less than usual, but at least one.

**Undo**
- `undo` takes back your latest order that still stands, and changes nothing if there's none. Only an order of yours that went through in this break counts.
- It leaves you just the cards, ferns and shuffles to come that you had before that order, and the same offers, in the same places and at the same prices. You get back what you paid and no more, and the card's move is logged.
- It never changes Basalt's deck, ferns or offers, or the score.
- An order and an `undo` straight after it add two entries to the log, and change nothing else in the season, and none of the report's counts.

**Practice**
- No `odds`, `try`, `spar` or `stop`, and no line typed in a spar, changes anything in the season, including its luck to come, or ends it. What a real move does to the season doesn't depend on any practice before it.
- The cards that `odds` works from, the lines that `try` prints and the spar that's dealt don't depend on what Basalt really holds, or on either real draw order. Practice has its own luck, and that this gives no hint of the season's is only tested.
- In each clash of a spar, Basalt plays the same card whatever you hold or reveal, on the same terms as in a real bout, and counting can't give your hand away unless all your cards are the same.
- You only go from the season into a spar by asking for one in a break. A spar never goes past its eighth clash or a lead of seven, `stop` and `quit` always end it, and its clashes change its decks only by swaps. That it plays the card that you typed is only tested.
- A plan that's accepted costs no more than you have, and buys only cards on offer, once each. Its deck is yours with exactly those purchases and drops.

**Commands and the report**
- Outside a spar, a line that has been read as a command plays your card once, places your order, takes one back, starts the next bout or leaves the season as it was. So a refused command costs nothing. No order is placed or taken back for you unless you typed it, and no line but `quit` ends a season early.
- The game never hangs while answering a line. Nor does it crash there, unless memory runs out or it's opening a break. That paying out a break's ferns and Basalt's shopping never crash is only tested.
- For each card, the report's counts of purchases, drops, swaps and bruises match the log, less the orders that were taken back and their undos, and lead from the first deck to the present one.

## What's only tested
- Which card beats which and by how much, that shuffles mix the cards, and that each card that's counted as unseen could be in the hand.
- Which moves are learned and which cards each side is offered. It's proved that three cards are drawn, and that a lesson is found if the other side played any move. A plain model checks what reaches each stall, in every break of generated seasons.
- That Basalt plays and shops the same for a whole season while your unseen cards are rearranged, and how well it does either.
- The figures of `odds` and `try`, their rounding and their order, and that plans with the same deck get the same figure. How far luck moves a figure of `try`, and that Basalt seldom plays a bruise.
- That a plan of several orders is accepted whenever typing them would be, which refusal it gets, and that a spar is dealt from the plan's deck.
- That a spar's shuffles are fresh, and unrelated to the season's. Its screens, that it doesn't end early, that `quit` prints what `stop` does, and that a whole season prints the same lines with practice as without.
- That `try` gives the same figures again after an `undo`. That the rest of the season and its report print the same lines after any mix of orders that were taken back.
- That the end of the input prints the report, even in a spar.
- Adding up the season's hearts and wins.
- Reading a line as a command, and the printed text. That includes the report's tables and endings, the log's dates, `decks`, `cards`, what `rules` says about clashes and lesson prices, and what `help` says about `quit` in a spar and the figures of `odds` and `try`. No test reads the rest of `rules` or `help`.
- That a season can always be finished, which is tested with generated input.

## What's checked at run time
When a break opens, the game checks that Basalt's imagined decks are large enough to deal, that each of its orders is one that its stall accepts, and that nobody's ferns overflow. If a check failed, the game would stop.
