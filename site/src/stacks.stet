// The board of each pair that the player has played, with the latest pair first.
import json { Json }
import ./board { Board }
import ./bolts { starting_board }
import ./kept { Kept, Owner, is_merge_of }
import ./merging { Merged, Stamp }
import ./panel { Pair }

pub data ForPair { pair: Pair }
pub ForPair is Json

pub ForPair is Owner {
  takes_links = true

  fn start(self) -> Board { starting_board(@pair, none) }
}

pub type Stacks { latest_first: List<Kept<ForPair>> = [] }
pub Stacks is Json

pub fn Stacks.new() -> Stacks { Stacks {} }

spec fn Stacks.find(self, pair: Pair) -> Kept<ForPair>? {
  kept.find(@latest_first, ForPair { pair })
}

pub fn Stacks.of(self, pair: Pair) -> Kept<ForPair> {
  kept.find_or_start(@latest_first, ForPair { pair })
}

pub fn Stacks.pairs(self) -> List<Pair> {
  claim every pair: Pair { result.has(pair) == (@find(pair) is not none) }

  @latest_first.map(it => it.owner.value.pair)
}

fn Stacks.put_first(edit self, stack: Kept<ForPair>) {
  spec pair = stack.owner.value.pair
  claim @find(pair) == stack
  claim every other: Pair { other == pair or @find(other) == (old self).find(other) }

  @latest_first.retain(it => not it.is_for(stack.owner.value))
  @latest_first.insert(0, stack)
}

// Keeps a change that the player has made.
pub fn Stacks.keep(edit self, board: Board, now: Stamp) {
  claim @find(board.pair) is some(stack)
    and stack.board() == board
    and stack.changed_at >= now
    and stack.changed_at > (old self).of(board.pair).changed_at
  claim every other: Pair {
    other == board.pair or @find(other) == (old self).find(other)
  }

  @put_first(@of(board.pair).changed_to(board, now))
}

// A link may be anyone's, so its board doesn't replace one that the player has worked on.
pub fn Stacks.keep_linked(edit self, board: Board) {
  spec earlier = (old self).of(board.pair)
  claim if earlier.changed_at > 0 { @find(board.pair) == (old self).find(board.pair) }

  // Nor one from before there were stamps, or an earlier link's, unless it's all A in the middle.
  spec is_free = earlier.board() == Board.alone(board.pair, :a, 0) and earlier.changed_at == 0
  claim @find(board.pair)?.board() == if is_free { board } else { earlier.board() }
  claim @of(board.pair).changed_at == earlier.changed_at
  claim every other: Pair {
    other == board.pair or @find(other) == (old self).find(other)
  }

  own = @of(board.pair)
  @put_first(if own.is_untouched() { Kept(own.owner.value, board, 0) } else { own })
}

// Choosing a pair lists it first, and is no change to its board.
pub fn Stacks.keep_chosen(edit self, pair: Pair) {
  claim @find(pair) is not none
  claim every it: Pair { @of(it) == (old self).of(it) }

  @put_first(@of(pair))
}

pub Stacks is Merged {
  fn merge(edit self, other: Stacks) {
    claim is_merge_of(@latest_first, old @latest_first, other.latest_first)

    kept.merge(edit @latest_first, other.latest_first)
  }
}
