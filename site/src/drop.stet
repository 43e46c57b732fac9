// A drop is one release of the balls: the board that they fell through, and how many of them won.
import json { Json }
import ./ball { ticket_count }
import ./board { Board }
import ./bolts { Bolts, Challenge }
import ./cascade { ball_count }
import ./forecast { tickets_into, verdict }

// The id tells apart drops that are otherwise alike, whichever tabs released them. Only a
// challenge's drop has bolts.
pub data Drop { id: Text, board: Board, won: Int, bolts: Bolts? = none }
pub Drop is Json

pub fn Drop.challenge(self) -> Challenge? { Challenge { pair: @board.pair, bolts: try @bolts } }

// This takes both a winning drop and a stack that deserved it.
pub fn Drop.is_winner(self) -> Bool {
  claim result == (@won > 250 and 2 * tickets_into(@board, :winning) > ticket_count)

  @won > ball_count / 2 and verdict(@board) == :wins
}

// A challenge never touches its pair's star.
pub fn Drop.earns_star(self) -> Bool {
  claim result
    == (@bolts is none and @won > 250 and 2 * tickets_into(@board, :winning) > ticket_count)

  @bolts is none and @is_winner()
}
