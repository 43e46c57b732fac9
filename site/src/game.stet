// What the player has set up.
import ./board { Board }
import ./shelf { puzzles }

pub var board = Board.alone(puzzles[0].offer.pair, :a, 0)
