// The figures that explain why a stack wins or loses. Like the forecast, they count tickets.
import ./ball { ticket_count }
import ./board { Board, row_count }
import ./forecast { spread }
import ./panel { Kind, Mood, mood_of }

// Each ticket bounces once in each row.
pub const bounce_count = ticket_count * row_count

// How many of all the tickets arrive at each peg of a row.
pub fn arrivals(board: Board, row: Int) -> List<Int> {
  arriving = spread(board, row)
  later_digits = ticket_count / arriving.sum()
  arriving.map(tickets => tickets * later_digits)
}

pub fn with_panel(take board: Board, row: Int, kind: Kind) -> Board {
  board.order[row] = kind
  board
}

// How many tickets would go right in this row, if it held this kind of panel.
pub fn sent_right(board: Board, row: Int, kind: Kind) -> Int {
  supposed = with_panel(board, row, kind)
  var total = 0
  for rights, tickets in arrivals(board, row) { total += tickets / 10 * supposed.odds(row, rights) }
  total
}

pub fn bounces_right(board: Board) -> Int {
  var total = 0
  for row, kind in board.order { total += sent_right(board, row, kind) }
  total
}

pub fn bounces_off(board: Board, mood: Mood) -> Int {
  var total = 0
  for row in 0..row_count {
    for rights, tickets in arrivals(board, row) {
      if mood_of(board.odds(row, rights)) == mood { total += tickets }
    }
  }

  total
}

// Of the rows where the panels differ, the one where changing gains most over repeating the one
// above. The top rows are passed over, since they have too few pegs to show a pattern.
pub fn most_telling_row(board: Board) -> Int {
  var best = 3
  for row in 4..row_count {
    if how_telling(board, row) > how_telling(board, best) { best = row }
  }

  best
}

// Unlike pegs can still send the same share right, so those rows are only a second choice.
fn how_telling(board: Board, row: Int) -> (Bool, Bool, Int) {
  (with_a, with_b) = (with_panel(board, row, :a), with_panel(board, row, :b))
  pegs_differ =
    List.filled_by(row + 1, rights => with_a.odds(row, rights) != with_b.odds(row, rights))
  gain = gain_by_changing(board, row)
  (gain != 0, pegs_differ.has(true), gain)
}

fn gain_by_changing(board: Board, row: Int) -> Int {
  above = board.order[row - 1]
  sent_right(board, row, above.other()) - sent_right(board, row, above)
}
