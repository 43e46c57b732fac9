// The note of a drop, and whether it earns a star.
import json { Json }
import ./ball { ticket_count }
import ./board { Board }
import ./drop { ball_count }
import ./forecast { tickets_into, verdict }

// The id tells apart drops that are otherwise alike, whichever tabs released them.
pub data Round { id: Text, board: Board, won: Int }
pub Round is Json

// A star takes both a winning drop and a stack that deserved it.
pub fn Round.earns_star(self) -> Bool {
  claim result == (@won > 250 and 2 * tickets_into(@board, :winning) > ticket_count)

  @won > ball_count / 2 and verdict(@board) == :wins
}
