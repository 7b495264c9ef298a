#!/bin/sh
# Plays whole seasons in the built game, $PROGRAM.
set -e

# A move that's typed between bouts is refused, so this reaches the end however long each bout is.
season() {
  for bout in 1 2 3 4 5 6 7; do printf '1\n2\n3\n1\n2\n3\n1\n2\ndrop bruise\nnext\n'; done
}

# A fresh season can be replayed from the number that it prints.
season | "$PROGRAM" > first
seed=$(sed -n 's/^LOCKED HORNS, season //p' first)
season | "$PROGRAM" --seed "$seed" > second
cmp first second
grep -q '^=== Bout 7 of 7 ===$' first
test "$(grep -c '^Basalt tried out [1-9][0-9]* changes in 600 imagined bouts' first)" = 6
grep -q '^=== Season report ===$' first
tail -n 1 first | grep -q '^Magnolia '

# The next fresh season has another number.
"$PROGRAM" < /dev/null > other
test "$(head -n 1 other)" != "$(head -n 1 first)"

# Neither a huge line nor bytes that aren't text get in the way.
{ head -c 20000000 /dev/zero | tr '\0' x; printf '\n\377\376\n1\n'; } | "$PROGRAM" > odd
test "$(grep -c "^That's no command" odd)" = 2
grep -q '^Clash 2 of 8' odd

# A season ends the same after practice in every break.
season | "$PROGRAM" --seed 4 > plain
season | awk '/^drop/ { print "try\ntry drop strut\nspar\nodds\n1\nstop" } { print }' |
  "$PROGRAM" --seed 4 > practiced
test "$(grep -c '^Sparring over' practiced)" = 6
test "$(sed -n '/^=== Bout 7/,$p' practiced)" = "$(sed -n '/^=== Bout 7/,$p' plain)"

# A huge plan is refused at its first bad order.
{
  yes 1 | head -n 8
  for command in try spar; do printf '%s' $command; yes ' buy ram' | head -n 1000000 | tr -d '\n'; echo; done
} | "$PROGRAM" --seed 4 > huge
test "$(grep -c "^That card isn't on offer" huge)" = 2

# With undo, ferns no longer limit the orders in a break. A great many leave it just as it was.
{
  yes 1 | head -n 8
  yes 'buy ram,drop bruise,undo,undo' | head -n 25000 | tr , '\n'
} | "$PROGRAM" --seed 4 > undone
test "$(grep -c '^You took back' undone)" = 50000
grep -A 8 "^Basalt's deck:" undone > breaks
test "$(head -n 9 breaks)" = "$(tail -n 9 breaks)"

# They leave no trace in the report either.
yes 1 | head -n 8 | "$PROGRAM" --seed 4 > idle
grep -q '^=== Season report ===$' idle
test "$(sed -n '/^=== Season report/,$p' undone)" = "$(sed -n '/^=== Season report/,$p' idle)"
