// How the player left each pair that they've played.
import json { Json }
import ./board { Aim, Board, Order }
import ./merging { Merged, Stamp, stamp_after }
import ./panel { Pair }

pub data Left { pair: Pair, order: Order, aim: Aim, changed_at: Stamp = 0 }
pub Left is Json

fn Left.new(board: Board, changed_at: Stamp) -> Left {
  Left { pair: board.pair, order: board.order, aim: board.aim, changed_at }
}

pub fn Left.board(self) -> Board { Board { pair: @pair, order: @order, aim: @aim } }

fn Left.is_untouched(self) -> Bool { @changed_at == 0 and @board() == untouched(@pair) }

// A link's board is no change of the player's, so it only outranks an untouched one.
pub fn Left.outranks(self, other: Left) -> Bool {
  claim if @changed_at != other.changed_at { result == (@changed_at > other.changed_at) }

  if @changed_at != other.changed_at { return @changed_at > other.changed_at }
  other.is_untouched() and not @is_untouched()
}

pub type Stacks { latest_first: List<Left> = [] }
pub Stacks is Json

pub fn Stacks.new() -> Stacks { Stacks {} }

pub fn Stacks.find(self, pair: Pair) -> Left? {
  claim if result is some(left) { left.pair == pair }

  @latest_first.first_where(left => left.pair == pair)
}

pub fn Stacks.pairs(self) -> List<Pair> {
  claim every pair: Pair { result.has(pair) == (@find(pair) is not none) }

  @latest_first.map(left => left.pair)
}

// A pair that hasn't been played starts with all its panels A, under the middle.
pub fn Stacks.board_for(self, pair: Pair) -> Board { @find(pair)?.board() else untouched(pair) }

pub fn Stacks.changed_at(self, pair: Pair) -> Stamp { @find(pair)?.changed_at else 0 }

fn untouched(pair: Pair) -> Board { Board.alone(pair, :a, 0) }

fn Stacks.put_first(edit self, left: Left) {
  claim @find(left.pair) == left
  claim every other: Pair { other == left.pair or @find(other) == (old self).find(other) }

  @latest_first = [left] + @latest_first.filter(kept => kept.pair != left.pair)
}

// Keeps a change that the player has made.
pub fn Stacks.keep(edit self, board: Board, now: Stamp) {
  claim @find(board.pair)?.board() == board
  claim @changed_at(board.pair) >= now and @changed_at(board.pair) > old @changed_at(board.pair)
  claim every other: Pair {
    other == board.pair or @find(other) == (old self).find(other)
  }

  @put_first(Left(board, stamp_after(@changed_at(board.pair), now)))
}

// A link may be anyone's, so its board doesn't replace one that the player has worked on.
pub fn Stacks.keep_linked(edit self, board: Board) {
  claim if old @changed_at(board.pair) > 0 { @find(board.pair) == (old self).find(board.pair) }

  // Nor one that an older version saved, or an earlier link's, unless it's how the pair starts.
  spec earlier = (old self).board_for(board.pair)
  spec is_free = earlier == untouched(board.pair) and old @changed_at(board.pair) == 0
  claim @find(board.pair)?.board() == if is_free { board } else { earlier }
  claim @changed_at(board.pair) == old @changed_at(board.pair)
  claim every other: Pair {
    other == board.pair or @find(other) == (old self).find(other)
  }

  own = @find(board.pair) else return @put_first(Left(board, 0))
  @put_first(if own.is_untouched() { Left(board, 0) } else { own })
}

// Choosing a pair lists it first, and is no change to its board.
pub fn Stacks.keep_chosen(edit self, pair: Pair) {
  claim @find(pair) is not none
  claim every it: Pair {
    @board_for(it) == (old self).board_for(it) and @changed_at(it) == (old self).changed_at(it)
  }

  @keep_linked(untouched(pair))
}

pub Stacks is Merged {
  fn merge(edit self, other: Stacks) {
    // No pair is lost, and each keeps the later of its two boards.
    claim every pair: Pair {
      match ((old self).find(pair), other.find(pair)) {
        (some(own), some(theirs)) => @find(pair) == if theirs.outranks(own) { theirs } else { own }
        (own, none) => @find(pair) == own
        (none, theirs) => @find(pair) == theirs
      }
    }

    added = other.latest_first.filter(theirs => @find(theirs.pair) is none)
    @latest_first = @latest_first.map(own => {
      if other.find(own.pair) is some(theirs) and theirs.outranks(own) { theirs } else { own }
    }) + added
  }
}
