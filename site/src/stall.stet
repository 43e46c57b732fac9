// The board on show, the balls that are on it, and this tab's drops so far. They're kept in one
// record so that its claims can tie them together, whatever the player does and in whatever order.
import ./board { Aim, Board, Order, bin_of }
import ./bolts { keeps_bolts, starting_board, with_bolts }
import ./cascade { Cascade, ball_count }
import ./drop { Drop }
import ./forecast { verdict }
import ./shelf { Puzzle }

pub type Stall {
  pub readonly puzzle: Puzzle,
  pub readonly board: Board,
  pub readonly cascade: Cascade? = none,
  // Each is complete from its release, since its balls' paths are settled at once.
  pub readonly drops: List<Drop> = [],
}
  // Only a pair that has passed inspection is played.
  claim @board.pair == @puzzle.offer.pair
  // Nothing moves a bolt.
  claim keeps_bolts(@board.order, @puzzle.offer.bolts)
  // The balls on show are the latest drop's, and fell through the board on show.
  claim if @cascade is some(cascade) {
    cascade.board == @board and @drops.last() is some(drop) and is_record_of(drop, cascade)
  }

pub spec fn is_record_of(drop: Drop, cascade: Cascade) -> Bool {
  drop.board == cascade.board
    and drop.won == cascade.balls.count(ball => bin_of(ball.pocket) == :winning)
}

pub fn Stall.new(take puzzle: Puzzle) -> Stall {
  claim result.puzzle == puzzle and result.drops.is_empty()

  Stall { board: starting_board(puzzle.offer.pair, puzzle.offer.bolts), puzzle }
}

pub fn Stall.is_falling(self) -> Bool {
  claim result == (@cascade is some(cascade) and cascade.landed < cascade.balls.size)

  @cascade is some(cascade) and not cascade.is_over()
}

// The drop that's still falling, which isn't to be shown yet.
pub fn Stall.in_air(self) -> Drop? {
  claim result == if @is_falling() { @drops.last() } else { none }
  claim (result is none) == not @is_falling()

  if @is_falling() { @drops[@drops.size - 1] } else { none }
}

// Whether the drop on show has won, on a stack that deserved to.
pub fn Stall.has_won(self) -> Bool {
  claim result
    == (@cascade is some(cascade)
      and cascade.is_over()
      and cascade.won > cascade.lost
      and verdict(@board) == :wins)

  @cascade is some(cascade) and cascade.is_over() and @drops[@drops.size - 1].is_winner()
}

// This does nothing while balls are falling.
pub fn Stall.release(edit self, take id: Text, seed: u64) {
  claim @is_falling() and @puzzle == old @puzzle and @board == old @board
  claim if old @is_falling() {
    identical(self, old self)
  } else {
    @cascade?.landed == 0
      and @in_air() is some(drop)
      and drop.id == id
      and drop.bolts == @puzzle.offer.bolts
      and @drops == old @drops + [drop]
  }

  if @is_falling() { return }
  cascade = Cascade(@board, seed)
  won = cascade.balls.count(ball => bin_of(ball.pocket) == :winning)
  @drops.push(Drop { id, board: @board, won, bolts: @puzzle.offer.bolts })
  @cascade = cascade
}

// Lands balls until `count` of them are down.
pub fn Stall.land(edit self, count: Int) {
  claim @puzzle == old @puzzle and @board == old @board and @drops == old @drops
  claim match old @cascade {
    none => @cascade is none
    some(cascade) => @cascade?.balls == cascade.balls
      and @cascade?.landed == max(cascade.landed, min(count, ball_count))
  }

  if edit @cascade is some(cascade) { cascade.land(count) }
}

// Only the free rows are stacked as `order` says. If this changes the board, the balls are cleared.
// Those in the air are in `drops` already, as if they had finished on the old one.
pub fn Stall.set_up(edit self, take puzzle: Puzzle, order: Order, aim: Aim) {
  claim @puzzle == puzzle
    and @board.order == with_bolts(order, puzzle.offer.bolts)
    and @board.aim == aim
  claim @drops == old @drops
  claim if @puzzle == old @puzzle and @board == old @board {
    identical(self, old self)
  } else {
    @cascade is none
  }

  board = Board { pair: puzzle.offer.pair, order: with_bolts(order, puzzle.offer.bolts), aim }
  if puzzle == @puzzle and board == @board { return }
  (@puzzle, @board, @cascade) = (puzzle, board, none)
}
