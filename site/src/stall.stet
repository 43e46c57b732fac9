// The board on show, the balls that are on it, and the drops so far. They're kept in one record so
// that its claims can tie them together, whatever the player does and in whatever order.
import ./board { Aim, Board, Order, bin_of }
import ./drop { Drop, ball_count }
import ./forecast { verdict }
import ./round { Round }
import ./shelf { Puzzle }

pub type Stall {
  pub readonly puzzle: Puzzle,
  pub readonly board: Board,
  pub readonly drop: Drop? = none,
  pub readonly history: List<Round> = [],
  // The note that's due for each release so far, which its balls' paths settle at once.
  pub readonly released: ProofOnly<List<Round>> = proof_only([]),
}
  // Only a pair that has passed inspection is played.
  claim @board.pair == @puzzle.offer.pair
  // The drop on show is the latest, and fell through the board on show.
  claim if @drop is some(drop) {
    drop.board == @board and @released.last() == note_for(drop, @puzzle, @released.size)
  }
  // Every drop is noted just once, in order, when its last ball is down.
  claim @history.size == @released.size - Int(is_in_air(@drop))
  claim every at, round in @history { round == @released[at] and round.number == at + 1 }

pub spec fn note_for(drop: Drop, puzzle: Puzzle, number: Int) -> Round {
  require 0 <= number <= Int.max_value()

  won = drop.balls.count(ball => bin_of(ball.pocket) == :winning)
  Round { number, puzzle, board: drop.board, won }
}

fn is_in_air(drop: Drop?) -> Bool { drop is some(balls) and not balls.is_over() }

pub fn Stall.new(take puzzle: Puzzle) -> Stall {
  claim result.puzzle == puzzle and result.released.is_empty()

  Stall { board: Board.alone(puzzle.offer.pair, :a, 0), puzzle }
}

pub fn Stall.is_falling(self) -> Bool {
  claim result == (@drop is some(drop) and drop.landed < drop.balls.size)

  is_in_air(@drop)
}

// Whether the drop on show has earned a star.
pub fn Stall.has_earned_star(self) -> Bool {
  claim result
    == (@drop is some(drop)
      and drop.is_over()
      and drop.won > drop.lost
      and verdict(@board) == :wins)

  @drop is some(drop) and drop.is_over() and @history[@history.size - 1].earns_star()
}

// This does nothing while balls are falling.
pub fn Stall.release(edit self, seed: u64) {
  claim @is_falling() and @puzzle == old @puzzle and @board == old @board
  claim @history == old @history
  claim if old @is_falling() { identical(self, old self) } else { @drop?.landed == 0 }

  if @is_falling() { return }
  drop = Drop(@board, seed)
  @released = proof_only(@released + [note_for(drop, @puzzle, @history.size + 1)])
  @drop = drop
}

// Lands balls until `count` of them are down. If that finishes the drop, it returns the new note.
pub fn Stall.land(edit self, count: Int) -> Round? {
  claim @puzzle == old @puzzle and @board == old @board and @released == old @released
  claim @history == with_note(old @history, result)
  claim match old @drop {
    none => @drop is none
    some(drop) =>
      @drop?.balls == drop.balls and @drop?.landed == max(drop.landed, min(count, ball_count))
  }

  if edit @drop is some(drop) and not drop.is_over() {
    drop.land(count)
    if drop.is_over() {
      round = Round { number: @history.size + 1, puzzle: @puzzle, board: @board, won: drop.won }
      @history.push(round)
      return round
    }
  }

  none
}

// If this changes the board, any balls in the air finish on the old one, and it returns their note.
pub fn Stall.set_up(edit self, take puzzle: Puzzle, take order: Order, aim: Aim) -> Round? {
  claim @puzzle == puzzle and @board.order == order and @board.aim == aim
  claim @released == old @released and @history == with_note(old @history, result)
  claim if @puzzle == old @puzzle and @board == old @board {
    identical(self, old self)
  } else {
    @drop is none
  }

  board = Board { pair: puzzle.offer.pair, order, aim }
  if puzzle == @puzzle and board == @board { return none }
  finished = @land(ball_count)
  (@puzzle, @board, @drop) = (puzzle, board, none)
  finished
}

pub spec fn with_note(history: [Round], note: Round?) -> [Round] {
  if note is some(round) { history + [round] } else { history }
}
