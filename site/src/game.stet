// What the player has set up.
import ./board { Aim, Board, Order, row_count }
import ./panel { Kind }
import ./shelf { puzzles }

pub var board = Board.alone(puzzles[0].offer.pair, :a, 0)

pub fn stack(take order: Order) { set_up(Board { ..@board, order }) }

pub fn aim_at(aim: Int) { set_up(Board { ..@board, aim: Aim.of(aim) else return }) }

pub fn swap_panel(row: Int) {
  var order = @board.order
  order[row] = order[row].other()
  stack(order)
}

pub fn move_panel(from: Int, to: Int) {
  var order: List<Kind> = @board.order
  kind = order.remove(from)
  order.insert(to, kind)
  stack(order)
}

pub fn stack_at_random() {
  stack(List.filled_by(row_count, _ => Kind.all[Random.below(Kind.all.size)]))
}

fn set_up(take next: Board) { @board = next }
