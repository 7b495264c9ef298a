# Locked Horns
A deck-building duel between triceratops, played a line at a time in the terminal. You and Basalt, the computer, have seven bouts in which to win Magnolia's hearts.

    stet build
    tmp/main             # a new season
    tmp/main --seed 4    # the season with this number

## Playing
In each clash you both reveal one of three cards. Type `1`, `2`, `3` or the card's name.

    Clash 1 of 8.  Hearts: you 0, Basalt 0
    You | . . . . . . . >< . . . . . . . | Basalt   level
    Basalt may hold: nudge, jab, barge x2, hook, ram, sidestep x2, strut x2
      1  hook      shove, force 2: 3 paces
      2  jab       shove, force 1: 1 pace, can't be feinted
      3  ram       shove, force 3: 2 paces
    Play 1, 2 or 3.

- Shoves beat displays and weaker shoves, displays beat feints, and feints beat most shoves. A card that lands wins paces of ground, hearts or both.
- Shoves of equal force lock horns and swap owners for good, so meet Basalt's best with your worst.
- Whoever is ahead in paces after eight clashes wins the bout and six hearts, and the loser's deck gains a useless bruise. A lead of seven wins at once, and leaves two bruises.
- Between bouts you each get five ferns, to spend with `buy CARD` and `drop CARD` before you type `next`. Three cards are on offer to both of you. You each also learn the two dearest moves that the other just played, and may buy those for two ferns less.
- Basalt counts your cards, and tries out each possible purchase or removal in 600 simulated bouts.
- Magnolia chooses whoever has more hearts, or else more wins. The season report shows each bout, and how both decks changed.

At any time, type `decks`, `log`, `cards`, `rules`, `help` or `quit`.

## What's proved
- Each deck always holds exactly its first cards, with the purchases, removals, swaps and bruises in the log. No deal or reshuffle loses or duplicates a card.
- Basalt plays the same card whatever is in your hand, however your draw pile is ordered and whichever card you reveal, as long as you own the same cards and have the same discards. The cards that it can't see always outnumber your hand by two or more.
- In a clash, equal shoves swap owners and no other cards do. Both sides are scored by the same rule, and a bruise wins nothing.
- A clash bruises a side if it loses them the bout, and not otherwise.
- An order goes through only if its side has the ferns, and takes just its price. A refused order changes nothing.
- A hand always has three cards, a bout at most eight clashes, and a season at most seven bouts.
- The figures worked out for each card in the report lead from its first count to its count in the real deck.

## What's only tested
Which card beats which and by how much, the prices and lessons, the mate's choice, how well Basalt plays and shops, reading commands, and all the printed text, including which column of the report a figure goes in. That a season can always be finished is tested with generated input. Indexes and arithmetic are checked at run time wherever the compiler didn't prove them safe.
