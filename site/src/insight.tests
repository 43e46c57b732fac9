import ./helpers { ramps, stacked }
import ./panel { Pair }

test "either panel can be tried under the same balls" {
  // One ball in ten goes right, to meet a 5 or a 2. The other nine meet a 7 or a 1.
  board = stacked(ramps, "A")
  expect sent_right(board, 1, :a) == ticket_count / 100 * 68
  expect sent_right(board, 1, :b) == ticket_count / 100 * 11
}

test "the bounces account for just where the forecast puts the balls" {
  board = stacked(ramps, each("A", "BA", "AAB"), aim: each(-2..3))
  var rights = 0
  for pocket, tickets in spread(board, row_count) { rights += pocket * tickets }
  expect bounces_right(board) == rights
  expect Mood.all.sum(mood => bounces_off(board, mood)) == bounce_count
}

test "the most telling row is the first of those where a change gains most" {
  board = stacked(Pair([1, 7, 6, 3], [6, 3, 1, 7]), "BBAA", aim: -1)
  expect most_telling_row(board) == 4
}

// The last two rows reach every peg of both teeth between them, so there's always such a row.
test "the most telling row has unlike pegs, unless the panels are alike" (board: Board) {
  (a, b) = (board.pair.a, board.pair.b)
  row = most_telling_row(board)
  columns = List.filled_by(row + 1, rights => board.aim - row + 2 * rights)
  are_alike = List.filled_by(20, column => a.odds_at(column) == b.odds_at(column)).all(it => it)
  expect are_alike or columns.any(column => a.odds_at(column) != b.odds_at(column))
}

test "a row where the panels do the same is passed over, even if no change would gain" {
  board = stacked(Pair([1, 1, 8, 5], [5, 1, 7, 5]), "ABBBBBBBBBBBA", aim: -2)
  row = most_telling_row(board)
  expect sent_right(board, row, :a) != sent_right(board, row, :b)
}
