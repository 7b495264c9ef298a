# Locked Horns
Locked Horns is a deck-building duel between two young triceratops, which you play a line at a time in the terminal. You and Basalt, the computer, have a season of seven bouts in which to win Magnolia's hearts. You fight with a small deck of shoves, feints and displays, and improve it between bouts.

With Stet installed, run `stet build` in this folder, and then `tmp/main` to start a season. Each season has a number, called its seed, which the first line shows. Add `--seed 4` to play the season with that number. The same seed and the same lines always print the same text.

## How to play
**In a bout,** you each reveal one of three cards in every clash. Type `1`, `2`, `3` or the card's name.
- Shoves beat displays and weaker shoves, displays beat feints, and feints beat shoves, except that a jab or a trample beats a feint. A card that lands wins paces of ground, hearts or both.
- Shoves of equal force lock horns and swap owners for good, so meet Basalt's best with your worst.
- Whoever is ahead in paces after eight clashes wins the bout and six hearts, and the loser's deck gains a useless bruise. A lead of seven wins at once, and leaves two bruises.

**In the break between bouts,** you each get five ferns, and keep any that you don't spend. You spend them on orders, and then type `next`.
- `buy CARD` adds a card to your deck. Three cards are on offer to both of you. You each also learn the two dearest moves that the other just played, and may buy those for two ferns less, but at least one.
- `drop CARD` removes a card for two ferns, as long as your deck keeps at least ten.
- `undo` takes back your latest order of this break, as if you had never placed it, and you can type it again for the order before that. Only the log remembers.
- Basalt counts your cards, and chooses its orders by trying out each in 600 imagined bouts. It never buys and drops the same card in one break.

**After the last bout,** Magnolia chooses whoever has more hearts, or else more wins. A report shows each bout, and how both decks changed.

At any time, you can type `decks`, `log`, `cards`, `rules` or `help`. Outside a spar, `quit` ends the season early.

## How to practice
Practice is free, and never changes the season.
- **`odds`,** in a bout or a spar, shows what each card in your hand would win on average, less what Basalt's would, without the hearts for winning the bout. It counts every card that Basalt may hold equally, bruises included, though Basalt seldom plays one.
- **`try`,** in a break, tries each order that you could place in 6,000 imagined bouts against Basalt's deck, and lists the best first. Its figures are in hearts a bout. A bruise counts as a heart and a half, and a swap as half a heart for each fern of difference in price. Figures within about 0.3 of each other are too close to call.
- **`try PLAN`** tries several orders together, as in `try buy ram drop bruise`. It has to be a plan that you could really place, in that order.
- **`spar`** or **`spar PLAN`,** in a break, lets you play a bout against Basalt with freshly shuffled copies of both decks, yours changed by the plan. It ends when a bout would, or when you type `stop` or `quit`, and brings no bruises, ferns or lessons.

## An example
Run `tmp/main --seed 4`. The lines that you type are marked here with `>`, and `...` stands for text that's left out.

    ...
    Clash 1 of 8.  Hearts: you 0, Basalt 0
    You | . . . . . . . >< . . . . . . . | Basalt   level
    Basalt may hold: nudge, jab, barge x2, hook, ram, sidestep x2, strut x2
      1  hook      shove, force 2: 3 paces
      2  jab       shove, force 1: 1 pace, can't be feinted
      3  ram       shove, force 3: 2 paces
    Play 1, 2 or 3.
    > odds
      1  hook: lands on 4 of 10, locks with 3, +0.6 paces, +0.0 hearts
      2  jab: lands on 4 of 10, locks with 2, -0.5 paces, +0.0 hearts
      3  ram: lands on 7 of 10, locks with 1, +0.8 paces, +0.0 hearts
    > hook
    Basalt's ram overpowered your hook: 2 paces to Basalt.
    ...
    > barge
    Horns locked! You gave up your barge and took Basalt's hook.
    ...
    > 1
    ...
    > 1
    ...
    > 1
    ...
    > 1
    ...
    > 1
    ...
    > 1
    ...
    Basalt held more ground, and won the bout and 6 hearts!
    You limped off with 1 bruise.
    ...
    Type buy CARD, drop CARD or next.
    > try
    Hearts a bout better than your deck as it is:
      +1.2  buy trip (4 ferns)
      +1.0  drop nudge (2 ferns)
    ...
    > buy trip
    You bought a trip.
    ...
    > next
    ...
    === Bout 2 of 7 ===
    ...

## What's proved
`stet prove` checks these rules for every input, and `stet test --scripts` runs the tests. Most claims stand at the top of their functions, and the proofs that compare two games are in src/proofs/. Where a proof stops short, its entry says so.

- **Decks.** Each deck is always its first cards with the changes in the log, which is only ever added to. No shuffle loses or duplicates a card, and a hand always has three. Only equal shoves swap, and only a defeat bruises.
- **Bouts.** A bout ends, and is won, just as described above, and both sides' cards are scored by the same rule. Which card beats which, and by how much, is only tested.
- **The season.** It ends with the seventh bout, and Magnolia goes by hearts and then by wins. Adding those up is only tested.
- **Secrets.** In a bout or a spar, Basalt's move doesn't depend on your hand, your draw order or the card that you reveal. Nor does its shopping depend on your hand or your draw order. Counting never gives your whole hand away, unless all your cards are the same. These proofs take one clash at a time, so it's only tested that Basalt's own deals and luck give it no hint.
- **Ferns.** Each side gets five in a break, and pays the price of every order. Yours goes through exactly when the rules allow it. Which cards are offered and learned is only tested.
- **Undo.** It restores just your cards, ferns, offers and shuffles to come, and changes nothing of Basalt's. An order with an `undo` straight after it changes only the log. That longer mixes of them leave no trace is only tested.
- **Practice.** It never changes or ends the season. What `odds`, `try` and a spar's deal work from doesn't depend on Basalt's real hand or either real draw order. That practice's own luck gives no hint of the season's is only tested.
- **Plans and spars.** A plan that's accepted is one that you could pay for, and its deck is yours with just those orders. A spar never outlasts a bout, and `stop` and `quit` always end it. Which longer plans are refused, and that a spar uses your plan, plays the card that you typed and doesn't end early, are only tested.
- **Commands.** A command does to the season just what it says, so one that's refused costs nothing. Reading a line as a command is only tested.
- **The report.** Its counts for each card match the log, less the orders that were taken back. Printing them is only tested.
- **Crashes.** Answering a line never hangs. Nor does it crash, unless memory runs out or a break is opening. Each time that one opens, the game checks that no ferns overflow, that Basalt's imagined decks can be dealt and that its orders are allowed, and it would stop if a check failed. That none fails is only tested.

## What else is only tested
- Shuffles mix the cards, and each spar gets new ones.
- Basalt plays and shops sensibly.
- The figures of `odds` and `try` are worked out, rounded and ranked correctly, and luck seldom moves one of `try`'s by more than 0.3.
- A season can always be finished, and the end of the input prints the report.
- The screens, the log and the example above print the right text. Only a few sentences of `rules` and `help` are tested.
