// Asks before a change to the board.
