// A ball's luck is settled when it's released. It draws a ticket with a digit for each row, and
// goes right wherever its digit is less than the peg's odds. So a peg that posts 7 sends it right
// on seven of the ten digits.
import ./board { Board, Pocket, row_count }

pub const ticket_count = 10_000_000_000_000

pub type Ticket = Int where 0 <= it < ticket_count

// Where a ball is on its way into each of the first `rows` rows, and then after the last of them.
// The last digit of `digits` is for the last row.
pub fn trace_path(board: Board, rows: Int, digits: Int) -> List<Int> {
  require 0 <= rows <= row_count and digits >= 0
  claim result.size == rows + 1 and result[0] == 0
  claim every row in 0..rows { 0 <= result[row + 1] - result[row] <= 1 }
  claim result[rows] == place_after(board, rows, digits)
  claim every row in 0..rows { obeys_peg(board, result, row, digit_for(row, rows, digits)) }

  if rows == 0 { return [0] }
  var path = trace_path(board, rows - 1, digits / 10)
  rights = path[rows - 1]
  path.push(if digits % 10 < board.odds(rows - 1, rights) { rights + 1 } else { rights })
  path
}

// The digit for one of `rows` rows, of which the last has the last digit.
pub spec fn digit_for(row: Int, rows: Int, digits: Int) -> Int {
  require 0 <= row < rows

  if rows == row + 1 { digits % 10 } else { digit_for(row, rows - 1, digits / 10) }
}

// Whether a path leaves this row the way that its peg sends a ball with this digit.
pub spec fn obeys_peg(board: Board, path: [Int], row: Int, digit: Int) -> Bool {
  require 0 <= row < row_count and row + 1 < path.size

  rights = path[row]
  0 <= rights <= row
    and path[row + 1] == if digit < board.odds(row, rights) { rights + 1 } else { rights }
}

// Where such a ball ends up. The forecast is proved to count the tickets for each answer of this.
pub spec fn place_after(board: Board, rows: Int, digits: Int) -> Int {
  require 0 <= rows <= row_count
  claim 0 <= result <= rows

  if rows == 0 { return 0 }
  rights = place_after(board, rows - 1, digits / 10)
  if digits % 10 < board.odds(rows - 1, rights) { rights + 1 } else { rights }
}

pub type Ball {
  pub readonly ticket: Ticket,
  pub readonly path: List<Int>,
  pub readonly pocket: Pocket,
}
  // It leaves the chute, never skips a peg, and is counted in the pocket that it's seen to reach.
  claim @path.size == row_count + 1 and @path[0] == 0 and @path[row_count] == @pocket
  claim every row in 0..row_count { 0 <= @path[row + 1] - @path[row] <= 1 }

// Every bounce was off this board's peg, and it ended where this board's forecast counts its
// ticket.
pub spec fn Ball.fell_through(self, board: Board) -> Bool {
  @pocket == place_after(board, row_count, @ticket) and every row in 0..row_count {
    obeys_peg(board, @path, row, digit_for(row, row_count, @ticket))
  }
}

pub fn Ball.new(board: Board, ticket: Ticket) -> Ball {
  claim result.ticket == ticket and result.fell_through(board)

  path = trace_path(board, row_count, ticket)
  Ball { ticket, pocket: path[row_count], path }
}
