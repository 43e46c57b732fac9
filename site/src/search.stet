// Tries every order of a pair's panels, at every aim.
import ./ball { place_after, ticket_count }
import ./board { Aim, Board, row_count, widest_aim }
import ./forecast {
  bins_share_all_tickets, is_spread, judge, pass_row, tickets_for, tickets_into, tickets_to,
  total_in,
}
import ./panel { Kind, Pair }

part proofs/search

pub data Survey {
  best: Board,
  best_chance: Int = 0,
  // Every winning board that's as good as the best. Losers are left out, since all of them may tie.
  best_winners: List<Board> = [],
  tried: Int = 0,
  winners: Int = 0,
}

// Its best is a stack of this pair with the chance that it says, and no order or aim does better.
pub spec fn Survey.has_best_of(self, pair: Pair) -> Bool {
  @best.pair == pair and @best_chance == tickets_into(@best, :winning) and every board: Board {
    if board.pair == pair { tickets_into(board, :winning) <= @best_chance }
  }
}

// It counts all the set-ups of this pair, and just those that win.
pub spec fn Survey.has_counts_of(self, pair: Pair) -> Bool {
  @tried == 40_960
    and @winners
      == winning_orders(pair, -2, [])
        + winning_orders(pair, -1, [])
        + winning_orders(pair, 0, [])
        + winning_orders(pair, 1, [])
        + winning_orders(pair, 2, [])
}

// How many of the orders that begin with `top` win from this aim.
pub spec fn winning_orders(pair: Pair, aim: Aim, top: [Kind]) -> Int {
  require top.size <= row_count
  decreases row_count - top.size

  if top.size == row_count {
    return Int(2 * tickets_into(Board { pair, order: top, aim }, :winning) > ticket_count)
  }

  winning_orders(pair, aim, top + [Kind.a]) + winning_orders(pair, aim, top + [Kind.b])
}

pub fn survey(pair: Pair) -> Survey {
  claim result.has_best_of(pair)
  claim result.has_counts_of(pair)

  var found = Survey { best: Board.alone(pair, :a, 0) }
  for aim in -widest_aim..=widest_aim {
    var board = Board.alone(pair, :a, aim)
    found.try_below(edit board, [1])
  }

  found
}

// Tries both panels in the row that `arriving` has reached, so that orders which begin alike share
// the work of their first rows.
fn Survey.try_below(edit self, edit board: Board, arriving: [Int]) {
  proved require is_spread(board, arriving) and @can_reach_best(board.pair)

  spec rows = arriving.size - 1
  claim begin_alike(board, old board, rows)
  claim @can_reach_best(board.pair) and @best_chance >= old @best_chance
  claim every other: Board {
    if begin_alike(other, old board, rows) { tickets_into(other, :winning) <= @best_chance }
  }

  claim @tried == old @tried + (1 << (row_count - rows))
  claim @winners == old @winners + winning_orders(board.pair, board.aim, board.order[..rows])

  row = arriving.size - 1
  if row == row_count {
    @consider(board, arriving)
    return
  }

  for kind in Kind.all {
    board.order[row] = kind
    proof lower_rows_change_no_spread(old board, board, arriving)
    @try_below(edit board, pass_row(board, arriving))
  }
}

fn Survey.consider(edit self, board: Board, pockets: [Int]) {
  proved require pockets.size == row_count + 1 and is_spread(board, pockets)
  proved require @can_reach_best(board.pair)
  claim @can_reach_best(board.pair)
  claim @best_chance == max(old @best_chance, tickets_into(board, :winning))
  claim @tried == old @tried + 1
  claim @winners == old @winners + Int(2 * tickets_into(board, :winning) > ticket_count)

  (lost, won) = (total_in(:losing, pockets), total_in(:winning, pockets))
  proof bins_share_all_tickets(board, pockets)
  @tried += 1
  is_winner = judge(lost, won) == :wins
  if is_winner { @winners += 1 }
  if won < @best_chance { return }
  if won > @best_chance { @best_winners.clear() }
  if is_winner { @best_winners.push(board) }

  // Of two that are as good, the one that's aimed nearer the middle is kept.
  if (won, -board.aim.abs()) > (@best_chance, -@best.aim.abs()) {
    @best = board
    @best_chance = won
  }
}
