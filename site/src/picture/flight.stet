// When each ball leaves the chute, and where it is at any moment. Its path is already settled, so
// nothing here can change where it lands.
import ../ball { Ball }
import ../board { Board, row_count }
import ../cascade { ball_count }
import ./layout { Layout, Point, chute_height }

const pouring_seconds = 5.5
const hop_seconds = 0.17

// A ball falls from the chute, hops from each row to the next, and then falls into its pocket.
const flight_seconds = F64(row_count + 2) * hop_seconds

// The first few balls come slowly enough to follow, and then they pour.
fn leaves_at(index: Int) -> F64 { pouring_seconds * (F64(index) / F64(ball_count)).sqrt() }

pub fn released_by(seconds: F64) -> Int {
  var count = 0
  while count < ball_count and leaves_at(count) <= seconds { count += 1 }
  count
}

pub fn landed_by(seconds: F64) -> Int { released_by(seconds - flight_seconds) }

pub fn hops_made(index: Int, seconds: F64) -> F64 { (seconds - leaves_at(index)) / hop_seconds }

// Where a ball is on its way to `rest`, its place in the pile.
pub fn position(space: Layout, board: Board, ball: Ball, hops: F64, rest: Point) -> Point {
  whole_hops = hops.floor().to_int_clamped(0, row_count + 1)
  share = hops - F64(whole_hops)
  if whole_hops == 0 {
    in_chute = Point { x: space.x(board.aim), y: chute_height - 22.0 }
    return in_chute.toward(space.perch(board, 0, 0), share)
  }

  row = whole_hops - 1
  if row == row_count {
    return space.perch(board, row, ball.pocket).toward(rest, share)
  }

  space.hop(board, row, ball.path[row], ball.path[row + 1]).at(share)
}
