#!/bin/sh
# Plays whole seasons in the built game, $PROGRAM.
set -e

# A move that's typed between bouts is refused, so this reaches the end however long each bout is.
season() {
  for bout in 1 2 3 4 5 6 7; do printf '1\n2\n3\n1\n2\n3\n1\n2\ndrop bruise\nnext\n'; done
}

# A fresh season can be replayed from the number that it prints.
season | "$PROGRAM" > first
seed=$(sed -n 's/^LOCKED HORNS, season //p' first)
season | "$PROGRAM" --seed "$seed" > second
cmp first second
grep -q '^=== Bout 7 of 7 ===$' first
test "$(grep -c '^Basalt tried out [1-9][0-9]* changes in 600 imagined bouts' first)" = 6
grep -q '^=== Season report ===$' first
tail -n 1 first | grep -q '^Magnolia '

# The next fresh season has another number.
"$PROGRAM" < /dev/null > other
test "$(head -n 1 other)" != "$(head -n 1 first)"

# Neither a huge line nor bytes that aren't text get in the way.
{ head -c 20000000 /dev/zero | tr '\0' x; printf '\n\377\376\n1\n'; } | "$PROGRAM" > odd
test "$(grep -c "^That's no command" odd)" = 2
grep -q '^Clash 2 of 8' odd
