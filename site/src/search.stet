// Tries every order of a pair's panels that keeps the bolts, if there are any, at every aim.
import ./ball { place_after, ticket_count }
import ./board { Aim, Board, row_count, widest_aim }
import ./bolts { Bolts, allows, bolt_in, keeps_bolts, starting_board }
import ./forecast {
  bins_share_all_tickets, is_spread, judge, pass_row, tickets_for, tickets_into, tickets_to,
  total_in,
}
import ./panel { Kind, Pair }

part proofs/search

pub data Survey {
  best: Board,
  best_chance: Int = 0,
  // Every winning board that's as good as the best. Losers are left out, since all of them may tie.
  best_winners: List<Board> = [],
  tried: Int = 0,
  winners: Int = 0,
}

pub spec fn is_set_up_of(board: Board, pair: Pair, bolts: Bolts?) -> Bool {
  board.pair == pair and keeps_bolts(board.order, bolts)
}

// Its best is one of these set-ups, with the chance that it says, and no other does better.
pub spec fn Survey.has_best_of(self, pair: Pair, bolts: Bolts?) -> Bool {
  is_set_up_of(@best, pair, bolts)
    and @best_chance == tickets_into(@best, :winning)
    and every board: Board {
      if is_set_up_of(board, pair, bolts) { tickets_into(board, :winning) <= @best_chance }
    }
}

// It counts all these set-ups, and just those that win.
pub spec fn Survey.has_counts_of(self, pair: Pair, bolts: Bolts?) -> Bool {
  @tried == 5 * orders_from(bolts, 0)
    and (bolts is not none or @tried == 40_960)
    and @winners
      == winning_orders(pair, bolts, -2, [])
        + winning_orders(pair, bolts, -1, [])
        + winning_orders(pair, bolts, 0, [])
        + winning_orders(pair, bolts, 1, [])
        + winning_orders(pair, bolts, 2, [])
}

// How many ways there are to fill this row and those below it.
pub spec fn orders_from(bolts: Bolts?, row: Int) -> Int {
  require 0 <= row <= row_count
  decreases row_count - row
  claim if bolts is none { result == 1 << (row_count - row) }

  if row == row_count { return 1 }
  below = orders_from(bolts, row + 1)
  if bolt_in(bolts, row) is none { 2 * below } else { below }
}

// How many of the orders that begin with `top`, and keep the bolts below it, win from this aim.
pub spec fn winning_orders(pair: Pair, bolts: Bolts?, aim: Aim, top: [Kind]) -> Int {
  require top.size <= row_count
  decreases row_count - top.size

  if top.size == row_count {
    return Int(2 * tickets_into(Board { pair, order: top, aim }, :winning) > ticket_count)
  }

  with_a = winning_orders(pair, bolts, aim, top + [Kind.a])
  with_b = winning_orders(pair, bolts, aim, top + [Kind.b])
  match bolt_in(bolts, top.size) {
    none => with_a + with_b
    some(:a) => with_a
    some(:b) => with_b
  }
}

pub fn survey(pair: Pair, bolts: Bolts? = none) -> Survey {
  claim result.has_best_of(pair, bolts)
  claim result.has_counts_of(pair, bolts)

  start = starting_board(pair, bolts)
  var found = Survey { best: start }
  for aim in -widest_aim..=widest_aim {
    var board = Board { ..start, aim }
    found.try_below(edit board, bolts, [1])
  }

  found
}

// Tries both panels in the row that `arriving` has reached, so that orders which begin alike share
// the work of their first rows.
fn Survey.try_below(edit self, edit board: Board, bolts: Bolts?, arriving: [Int]) {
  proved require is_spread(board, arriving) and @can_reach_best(board.pair, bolts)
  proved require keeps_bolts(board.order, bolts)

  spec rows = arriving.size - 1
  claim begin_alike(board, old board, rows) and keeps_bolts(board.order, bolts)
  claim @can_reach_best(board.pair, bolts) and @best_chance >= old @best_chance
  claim every other: Board {
    if begin_alike(other, old board, rows) and keeps_bolts(other.order, bolts) {
      tickets_into(other, :winning) <= @best_chance
    }
  }

  claim @tried == old @tried + orders_from(bolts, rows)
  claim @winners == old @winners + winning_orders(board.pair, bolts, board.aim, board.order[..rows])

  row = arriving.size - 1
  if row == row_count {
    @consider(board, bolts, arriving)
    return
  }

  for kind in Kind.all {
    if not allows(bolts, row, kind) { continue }
    board.order[row] = kind
    proof lower_rows_change_no_spread(old board, board, arriving)
    @try_below(edit board, bolts, pass_row(board, arriving))
  }
}

fn Survey.consider(edit self, board: Board, bolts: Bolts?, pockets: [Int]) {
  proved require pockets.size == row_count + 1 and is_spread(board, pockets)
  proved require @can_reach_best(board.pair, bolts) and keeps_bolts(board.order, bolts)
  claim @can_reach_best(board.pair, bolts)
  claim @best_chance == max(old @best_chance, tickets_into(board, :winning))
  claim @tried == old @tried + 1
  claim @winners == old @winners + Int(2 * tickets_into(board, :winning) > ticket_count)

  (lost, won) = (total_in(:losing, pockets), total_in(:winning, pockets))
  proof bins_share_all_tickets(board, pockets)
  @tried += 1
  is_winner = judge(lost, won) == :wins
  if is_winner { @winners += 1 }
  if won < @best_chance { return }
  if won > @best_chance { @best_winners.clear() }
  if is_winner { @best_winners.push(board) }

  // Of two that are as good, the one that's aimed nearer the middle is kept.
  if (won, -board.aim.abs()) > (@best_chance, -@best.aim.abs()) {
    @best = board
    @best_chance = won
  }
}
