# Locked Horns
A deck-building duel between triceratops, played a line at a time in the terminal.
