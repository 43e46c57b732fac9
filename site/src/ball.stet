// A ball's luck is settled when it's released. It draws a ticket with a digit for each row, and
// goes right wherever its digit is less than the peg's odds. So a peg that posts 7 sends it right
// on seven of the ten digits.
import ./board { Board, Pocket, row_count }

pub const ticket_count = 10_000_000_000_000

pub type Ticket = Int where 0 <= it < ticket_count

// Where a ball is on its way into each of the first `rows` rows, and then after the last of them.
// The last digit of `digits` is for the last row.
pub fn trace_path(board: Board, rows: Int, digits: Int) -> List<Int> {
  require 0 <= rows <= row_count and digits >= 0
  claim result.size == rows + 1 and result[0] == 0
  claim every row in 0..rows { 0 <= result[row + 1] - result[row] <= 1 }
  claim result[rows] == place_after(board, rows, digits)

  if rows == 0 { return [0] }
  var path = trace_path(board, rows - 1, digits / 10)
  rights = path[rows - 1]
  path.push(if digits % 10 < board.odds(rows - 1, rights) { rights + 1 } else { rights })
  path
}

// Where such a ball ends up. The forecast is proved to count the tickets for each answer of this.
pub spec fn place_after(board: Board, rows: Int, digits: Int) -> Int {
  require 0 <= rows <= row_count
  claim 0 <= result <= rows

  if rows == 0 { return 0 }
  rights = place_after(board, rows - 1, digits / 10)
  if digits % 10 < board.odds(rows - 1, rights) { rights + 1 } else { rights }
}

pub type Ball { pub readonly path: List<Int>, pub readonly pocket: Pocket }
  // It leaves the chute, never skips a peg, and is counted in the pocket that it's seen to reach.
  claim @path.size == row_count + 1 and @path[0] == 0 and @path[row_count] == @pocket
  claim every row in 0..row_count { 0 <= @path[row + 1] - @path[row] <= 1 }

pub fn Ball.new(board: Board, ticket: Ticket) -> Ball {
  claim result.pocket == place_after(board, row_count, ticket)

  path = trace_path(board, row_count, ticket)
  Ball { pocket: path[row_count], path }
}
