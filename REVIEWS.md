# Reviews

## 2027-01-08, after `undo` (75dd71d)
**No bug found.**

### What I tried
- 600 whole seasons of the built game, against a separate model of the rules, with random, greedy and deliberately bad play. It checked scores, reshuffles, swaps, lessons, both sides' ferns, offers, refusals, `odds`, the orders that `try` lists, `decks`, `log` and the report. They had 10,661 undos, 1,135 finished spars, routs, draws, level hearts and a season in which Magnolia chose neither. Nothing differed.
- 200 of those again without their practice and lookups. The real moves printed the same lines.
- Plans that lead to the same deck, `try` again after an `undo`, and the end of the input in a spar.
- The smallest and largest seeds, bad seeds, CR LF, tabs, a byte-order mark, NUL, huge numbers, input that can't be read, a full output device, and the game piped into itself.
- A million orders and undos in one break, then the rest of the season, with `try`, `spar` and `log` in each break: 3.3 s, and the report adds up.

### For the owner to decide
None of these breaks a rule as NOTES.md and the ticket word it.
1. **The log and the report count orders that were taken back.** With `--seed 4`, type `1` eight times, `drop bruise`, `undo`, `log` and `quit`. The log says `You bought a bruise.`, and the report has a bruise under both bought and dropped, though bruises can't be bought. Neither tells a slip from a real order. This is the open question in NOTES.md.
2. **`undo` changes your next deal for free.** With `--seed 4`, type `1` eight times and `next`, and you hold barge, ram, barge. With `buy ram` and `undo` before `next`, you hold hook, ram, nudge. The ticket allows this, and you can't see the deal beforehand. But someone who replays a seed can choose a hand, despite "I can never gain by it".
3. **The figures of `try` are rougher than their decimal suggests.** Type `1` eight times and `try`. Seeds 71 and 54 reach just the same two decks, yet `drop bruise` is `+0.6` in one and `+2.3` in the other. That's more than most orders differ by, and asking again repeats the figure, so nothing shows the doubt. Basalt shops by the same 600 bouts.
4. **A deck of one kind of card gives your hand away,** though SPEC.md says that the computer never knows it. With `--seed 1`, always play `1`, and in each break drop the first cards listed, other than bruises, for as long as you can. You start bout 7 with ten bruises. NOTES.md allows this, and it takes playing to lose.
