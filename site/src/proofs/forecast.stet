// Why working a row at a time counts the same tickets as dropping a ball for each of them.
part of forecast

// The tickets that reach a place from the two pegs above it.
spec fn inflow(board: Board, arriving: [Int], rights: Int) -> Int {
  require 1 <= arriving.size <= row_count and 0 <= rights <= arriving.size

  row = arriving.size - 1
  (if rights > 0 { arriving[rights - 1] * board.odds(row, rights - 1) } else { 0 })
    + (if rights <= row { arriving[rights] * (10 - board.odds(row, rights)) } else { 0 })
}

// How many of the ten digits take a ball from one place to another, in this row.
spec fn digits_between(board: Board, row: Int, from: Int, to: Int) -> Int {
  require 0 <= row < row_count

  if not (0 <= from <= row) { return 0 }
  if to == from + 1 {
    board.odds(row, from)
  } else if to == from {
    10 - board.odds(row, from)
  } else {
    0
  }
}

// Giving each ticket below `limit` one more digit shares them out by the odds of the pegs.
spec fn splits(board: Board, row: Int, to: Int, limit: Int) -> Bool {
  require 0 <= row < row_count

  tickets_to(board, row + 1, to, 10 * limit)
    == tickets_to(board, row, to - 1, limit) * digits_between(board, row, to - 1, to)
      + tickets_to(board, row, to, limit) * digits_between(board, row, to, to)
}

proof fn each_peg_splits_its_tickets(board: Board, row: Int, to: Int, limit: Int) {
  require 0 <= row < row_count and limit >= 0
  claim splits(board, row, to, limit)

  if limit > 0 {
    each_peg_splits_its_tickets(board, row, to, limit - 1)
    count_last_digits(board, row, to, limit - 1, 10)
  }
}

// Tickets that differ only in their last digit meet the same last peg, and the low ones go right.
proof fn count_last_digits(board: Board, row: Int, to: Int, start: Int, digits: Int) {
  require 0 <= row < row_count and start >= 0 and 0 <= digits <= 10

  spec from = place_after(board, row, start)
  spec to_right = min(digits, board.odds(row, from))
  claim tickets_to(board, row + 1, to, 10 * start + digits)
    == tickets_to(board, row + 1, to, 10 * start)
      + (if to == from + 1 { to_right } else if to == from { digits - to_right } else { 0 })

  if digits > 0 { count_last_digits(board, row, to, start, digits - 1) }
}

pub proof fn bins_share_all_tickets(board: Board, pockets: [Int]) {
  require pockets.size == pocket_count and is_spread(board, pockets)
  claim tickets_for(row_count) == ticket_count
  claim tickets_into(board, :losing) + tickets_into(board, :winning) == ticket_count

  prove tickets_for(row_count) == ticket_count
  prove tickets_into(board, :losing) == pockets[..pocket_count / 2].sum()
  prove tickets_into(board, :winning) == pockets[pocket_count / 2..].sum()
}
