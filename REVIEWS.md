# Reviews

## 2027-01-08, after `undo` (75dd71d)
**No bug found.**

### What I tried
- 600 whole seasons of the built game, against a separate model of the rules, with random, greedy and deliberately bad play. It checked scores, reshuffles, swaps, lessons, both sides' ferns, offers, refusals, `odds`, the orders that `try` lists, `decks`, `log` and the report. They had 10,661 undos, 1,135 finished spars, routs, draws, level hearts and a season in which Magnolia chose neither. Nothing differed.
- 200 of those again without their practice and lookups. The real moves printed the same lines.
- Plans that lead to the same deck, `try` again after an `undo`, and the end of the input in a spar.
- The smallest and largest seeds, bad seeds, CR LF, tabs, a byte-order mark, NUL, huge numbers, input that can't be read, a full output device, and the game piped into itself.
- A million orders and undos in one break, then the rest of the season, with `try`, `spar` and `log` in each break: 3.3 s, and the report adds up.

### For the owner to decide
None of these breaks a rule as NOTES.md and the ticket word it.
1. **The log and the report count orders that were taken back.** With `--seed 4`, type `1` eight times, `drop bruise`, `undo`, `log` and `quit`. The log says `You bought a bruise.`, and the report has a bruise under both bought and dropped, though bruises can't be bought. Neither tells a slip from a real order. This is the open question in NOTES.md.
2. **`undo` changes your next deal for free.** With `--seed 4`, type `1` eight times and `next`, and you hold barge, ram, barge. With `buy ram` and `undo` before `next`, you hold hook, ram, nudge. The ticket allows this, and you can't see the deal beforehand. But someone who replays a seed can choose a hand, despite "I can never gain by it".
3. **The figures of `try` are rougher than their decimal suggests.** Type `1` eight times and `try`. Seeds 71 and 54 reach just the same two decks, yet `drop bruise` is `+0.6` in one and `+2.3` in the other. That's more than most orders differ by, and asking again repeats the figure, so nothing shows the doubt. Basalt shops by the same 600 bouts.
4. **A deck of one kind of card gives your hand away,** though SPEC.md says that the computer never knows it. With `--seed 1`, always play `1`, and in each break drop the first cards listed, other than bruises, for as long as you can. You start bout 7 with ten bruises. NOTES.md allows this, and it takes playing to lose.

## 2027-01-08, a second look (00c6f22)
**No bug found.** The review above checked the rules, so this one looked at luck, secrecy and Basalt's judgment.

### What I tried
- The first deal of 20,000 seeds. Each card comes up about as often as it should. Your first four cards show no link to Basalt's first move, or to the next seed's deal.
- 2,000 whole seasons of the built game (92,070 clashes), a line at a time through pipes, by ten kinds of player. None crashed or hung. A player who copies Basalt's tactics and shops by `try` won 108 of 200, so there's no sign that Basalt has a hidden edge. The best player with a fixed shopping list won 71 of 200.
- A card counter that remembers the whole bout, since the proofs take one clash at a time. It never knew your whole hand, unless your cards were all the same. Nor did it in a model of every bout with 10 to 12 cards of up to three kinds, with any swaps. It sometimes knew two of the three cards, nearly always in a deck stuffed with bruises.
- 449 figures of `try`, from 40 breaks, against a separate simulation of 5,000 bouts each. They scatter by about 0.3 of a heart, and lean by less than 0.1.
- A terminal, with backspace, an arrow key, Ctrl-D and Ctrl-C. Also `--help`, `--seed` twice, a stray operand and a closed input.

### For the owner to decide
None of these breaks a rule as README.md and NOTES.md word it. "Always play `1`" means typing `1` until each bout ends, and then `next`.
1. **`odds` overrates how often Basalt will play a bruise.** With `--seed 182`, always play `1`, and type `odds` in clash 6 of bout 2. It says `jab: lands on 5 of 8, locks with 1, +0.1 paces`, but two of the five are bruises, and against the other six cards the jab loses ground. In 7,141 clashes where Basalt might hold a bruise, bruises were 15% of the count and under 2% of its plays. README.md says that every copy counts equally, but `help` doesn't.
2. **A bout can teach Basalt nothing,** though SPEC.md says that every bout teaches it some of your moves. With `--seed 2`, always play `1`. The sixth break says `Basalt learned from you: nothing`, since you played only bruises. NOTES.md allows this. It happened in 12 of 200 seasons played that way.
3. **Basalt saves ferns in the last break,** when it can never spend them. With `--seed 8`, always play `1`. In the sixth break it buys nothing and has `saved 10 ferns`, though the bellow on offer is worth about 0.3 of a heart by my simulation. That was the best purchase that it passed up in the 12 such breaks that I measured.
4. **`quit` in a spar ends the real season at once,** and nothing is saved. With `--seed 4`, type `1` eight times, `spar` and `quit`. NOTES.md says so, and the prompt offers `stop`, but it's an easy slip for someone who only wants to leave the spar.
