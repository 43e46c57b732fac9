// The note of a finished drop, and whether it earns a star.
import ./ball { ticket_count }
import ./board { Board }
import ./drop { ball_count }
import ./forecast { tickets_into, verdict }
import ./shelf { Puzzle }

pub data Round { number: Int, puzzle: Puzzle, board: Board, won: Int }

// A star takes both a winning drop and a stack that deserved it.
pub fn Round.earns_star(self) -> Bool {
  claim result == (@won > 250 and 2 * tickets_into(@board, :winning) > ticket_count)

  @won > ball_count / 2 and verdict(@board) == :wins
}
