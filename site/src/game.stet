// What the player has set up, and the balls that are on it.
import ./board { Aim, Board, Order, row_count }
import ./drop { Drop, ball_count }
import ./panel { Kind }
import ./picture/flight
import ./shelf { puzzles }

pub var board = Board.alone(puzzles[0].offer.pair, :a, 0)

// Any balls here were released on `board`, since `set_up` clears them whenever that changes.
pub var drop: Drop? = none
pub var seconds_falling = 0.0
pub live is_falling = @drop is some(drop) and not drop.is_over()

pub fn stack(take order: Order) { set_up(Board { ..@board, order }) }

pub fn aim_at(aim: Int) { set_up(Board { ..@board, aim: Aim.of(aim) else return }) }

pub fn swap_panel(row: Int) {
  var order = @board.order
  order[row] = order[row].other()
  stack(order)
}

pub fn move_panel(from: Int, to: Int) {
  var order: List<Kind> = @board.order
  kind = order.remove(from)
  order.insert(to, kind)
  stack(order)
}

pub fn stack_at_random() {
  stack(List.filled_by(row_count, _ => Kind.all[Random.below(Kind.all.size)]))
}

fn set_up(take next: Board) {
  if next == @board { return }

  // Balls that are in the air finish on the board that they started on.
  land_all()
  @drop = none
  @board = next
}

pub fn release() {
  if @is_falling { return }
  @drop = Drop(@board, Random.bytes(8).load_le64(0))
  @seconds_falling = 0.0
  if Window.matches_media("(prefers-reduced-motion: reduce)") { land_all() }
}

pub fn land_all() { land(ball_count) }

fn land(count: Int) {
  if edit @drop is some(drop) { drop.land(count) }
}

task fall {
  run while @is_falling

  var last_frame = await Window.next_frame()
  loop {
    now = await Window.next_frame()

    // A hidden tab gets no frames, so a long gap counts as a short one.
    @seconds_falling += min(now - last_frame, 100.0) / 1000.0
    last_frame = now
    land(flight.landed_by(@seconds_falling))
  }
}
