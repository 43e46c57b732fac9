// Tries every order of a pair's panels, at every aim. It only proposes a stack, which offer.stet
// then checks.
import ./board { Board, row_count, widest_aim }
import ./forecast { judge, pass_row, total_in }
import ./panel { Kind, Pair }

pub data Survey {
  best: Board,
  best_chance: Int = 0,
  // A board that's as good as the best, for each aim that has one.
  best_by_aim: List<Board> = [],
  tried: Int = 0,
  winners: Int = 0,
}

pub fn survey(pair: Pair) -> Survey {
  var found = Survey { best: Board.alone(pair, :a, 0) }
  for aim in -widest_aim..=widest_aim {
    var board = Board.alone(pair, :a, aim)
    found.try_below(edit board, [1])
  }

  found
}

// Tries both panels in the row that `arriving` has reached, so that orders which begin alike share
// the work of their first rows.
fn Survey.try_below(edit self, edit board: Board, arriving: [Int]) {
  row = arriving.size - 1
  if row == row_count {
    @consider(board, arriving)
    return
  }

  for kind in Kind.all {
    board.order[row] = kind
    @try_below(edit board, pass_row(board, arriving))
  }
}

fn Survey.consider(edit self, board: Board, pockets: [Int]) {
  won = total_in(:winning, pockets)
  @tried += 1
  if judge(total_in(:losing, pockets), won) == :wins { @winners += 1 }
  if won < @best_chance { return }
  if won > @best_chance { @best_by_aim.clear() }
  if @best_by_aim.last()?.aim != board.aim { @best_by_aim.push(board) }

  // Of two that are as good, the one that's aimed nearer the middle is kept.
  if (won, -board.aim.abs()) > (@best_chance, -@best.aim.abs()) {
    @best = board
    @best_chance = won
  }
}
