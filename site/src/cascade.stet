// A cascade is the five hundred balls of one drop, with their paths through its board, and the
// count of those that have landed.
import random
import ./ball { Ball, ticket_count }
import ./board { Bin, Board, bin_of, pocket_count }

pub const ball_count = 500

pub type Cascade {
  pub readonly board: Board,
  // These land in order, so the first `landed` of them are in the tray.
  pub readonly balls: List<Ball>,
  pub readonly landed: Int,
  pub readonly in_pocket: List<Int>,
  pub readonly lost: Int,
  pub readonly won: Int,
}
  claim @balls.size == ball_count and 0 <= @landed <= ball_count
  claim every ball in @balls { ball.fell_through(@board) }
  claim @in_pocket.size == pocket_count
  // Each pocket and each bin counts just the balls that fell into it.
  claim every pocket in 0..pocket_count {
    @in_pocket[pocket] == @balls[..@landed].count(ball => ball.pocket == pocket)
  }
  claim @lost == @balls[..@landed].count(ball => bin_of(ball.pocket) == :losing)
  claim @won == @balls[..@landed].count(ball => bin_of(ball.pocket) == :winning)
  // No ball goes missing, and none is counted twice.
  claim @lost + @won == @landed and @in_pocket.sum() == @landed

pub fn Cascade.new(board: Board, seed: u64) -> Cascade {
  claim result.board == board and result.landed == 0
  claim terminates
  claim never panics except ["deep recursion"]

  var luck = random.new(seed)
  var balls = List<Ball>()
  for _ in 0..ball_count { balls.push(Ball(board, luck.below(ticket_count))) }
  Cascade { board, balls, landed: 0, in_pocket: List.filled(pocket_count, 0), lost: 0, won: 0 }
}

pub fn Cascade.is_over(self) -> Bool {
  claim result == (@lost + @won == 500)

  @landed == ball_count
}

pub fn Cascade.in_bin(self, bin: Bin) -> Int {
  claim result == @balls[..@landed].count(ball => bin_of(ball.pocket) == bin)

  if bin == :losing { @lost } else { @won }
}

// Lands balls until `count` of them are down, or all of them are.
pub fn Cascade.land(edit self, count: Int) {
  claim @landed == max(old @landed, min(count, ball_count))
  claim identical(@balls, old @balls) and identical(@board, old @board)
  claim terminates
  claim never panics

  while @landed < min(count, ball_count) { @land_next() }
}

fn Cascade.land_next(edit self) {
  require @landed < ball_count
  claim @landed == old @landed + 1 and identical(@balls, old @balls)

  pocket = @balls[@landed].pocket
  @in_pocket[pocket] += 1
  match bin_of(pocket) {
    :losing => @lost += 1
    :winning => @won += 1
  }

  @landed += 1
}
