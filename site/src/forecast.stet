// The exact chances of a board. They are counts of tickets, so nothing is rounded or sampled.
import ./ball { place_after, ticket_count }
import ./board { Bin, Board, bin_of, pocket_count, row_count }

part proofs/forecast

// How many of the tickets below `limit` take a ball to this place in `rows` rows. It drops a ball
// for every one of them, which only a proof can afford.
pub spec fn tickets_to(board: Board, rows: Int, rights: Int, limit: Int) -> Int {
  require 0 <= rows <= row_count
  claim result >= 0

  if limit <= 0 { return 0 }
  last = if place_after(board, rows, limit - 1) == rights { 1 } else { 0 }
  tickets_to(board, rows, rights, limit - 1) + last
}

// How many tickets there are with a digit for each of `rows` rows.
pub spec fn tickets_for(rows: Int) -> Int {
  claim result >= 1

  if rows <= 0 { 1 } else { 10 * tickets_for(rows - 1) }
}

// Whether these are the tickets that lead to each place, after the rows that it takes to have so
// many places.
pub spec fn is_spread(board: Board, places: [Int]) -> Bool {
  rows = places.size - 1
  0 <= rows <= row_count and places.sum() == tickets_for(rows) and every rights in 0..=rows {
    places[rights] == tickets_to(board, rows, rights, tickets_for(rows))
  }
}

// How many tickets lead to each place, from left to right, after the first `rows` rows.
pub fn spread(board: Board, rows: Int) -> List<Int> {
  require 0 <= rows <= row_count
  claim result.size == rows + 1 and result.sum() == tickets_for(rows)
  claim every rights in 0..=rows {
    result[rights] == tickets_to(board, rows, rights, tickets_for(rows))
  }

  if rows == 0 { return [1] }
  pass_row(board, spread(board, rows - 1))
}

// Takes the spread that arrives at a row, and gives the one that leaves it.
pub fn pass_row(board: Board, arriving: [Int]) -> List<Int> {
  require 1 <= arriving.size <= row_count
  claim result.size == arriving.size + 1 and result.sum() == 10 * arriving.sum()
  claim every rights in 0..result.size { result[rights] == inflow(board, arriving, rights) }
  claim if is_spread(board, arriving) { is_spread(board, result) }

  row = arriving.size - 1
  prove every rights in 0..=row + 1 { splits(board, row, rights, tickets_for(row)) } by {
    each_peg_splits_its_tickets(board, row, rights, tickets_for(row))
  }

  var leaving = List<Int>(), from_left = 0
  for rights, tickets in arriving {
    odds: Int = board.odds(row, rights)
    leaving.push(from_left + tickets * (10 - odds))
    from_left = tickets * odds
  }

  leaving.push(from_left)
  leaving
}

// Adds up the pockets of one bin.
pub fn total_in(bin: Bin, pockets: [Int]) -> Int {
  require pockets.size == pocket_count
  claim result
    == range_list(0, pocket_count).sum(at => if bin_of(at) == bin { pockets[at] } else { 0 })

  var total = 0
  for at in 0..pocket_count {
    if bin_of(at) == bin { total += pockets[at] }
  }

  total
}

// How many of all the tickets end in this bin.
pub fn chance(board: Board, bin: Bin) -> Int {
  claim result == tickets_into(board, bin)
  claim tickets_into(board, :losing) + tickets_into(board, :winning) == ticket_count

  pockets = spread(board, row_count)
  proof bins_share_all_tickets(board, pockets)
  total_in(bin, pockets)
}

pub type Verdict = loses | ties | wins

pub fn verdict(board: Board) -> Verdict {
  claim (result == :loses) == (2 * tickets_into(board, :losing) > ticket_count)
  claim (result == :wins) == (2 * tickets_into(board, :winning) > ticket_count)

  judge(chance(board, :losing), chance(board, :winning))
}

pub fn judge(lost: Int, won: Int) -> Verdict {
  if lost > won { :loses } else if won > lost { :wins } else { :ties }
}

// How many balls would end in this bin, if one were dropped for every ticket.
pub spec fn tickets_into(board: Board, bin: Bin) -> Int {
  range_list(0, pocket_count).sum(pocket => {
    if bin_of(pocket) == bin { tickets_to(board, row_count, pocket, ticket_count) } else { 0 }
  })
}
