#!/bin/sh
# Runs the built game, $PROGRAM.
set -e

"$PROGRAM" > out
grep -q '^hook  *shove, force 2' out
