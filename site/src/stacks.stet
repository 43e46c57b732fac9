// How the player left each pair that they've played.
import json { Json }
import ./board { Board }
import ./panel { Pair }

pub type Stacks { latest_first: List<Board> = [] }
pub Stacks is Json

pub fn Stacks.new() -> Stacks { Stacks {} }

pub fn Stacks.find(self, pair: Pair) -> Board? {
  claim if result is some(board) { board.pair == pair }

  @latest_first.first_where(board => board.pair == pair)
}

pub fn Stacks.pairs(self) -> List<Pair> {
  claim every pair: Pair { result.has(pair) == (@find(pair) is not none) }

  @latest_first.map(board => board.pair)
}

// A pair that hasn't been played starts with all its panels A, under the middle.
pub fn Stacks.board_for(self, pair: Pair) -> Board { @find(pair) else untouched(pair) }

fn untouched(pair: Pair) -> Board { Board.alone(pair, :a, 0) }

pub fn Stacks.keep(edit self, board: Board) {
  claim @find(board.pair) == board
  claim every other: Pair {
    other == board.pair or @find(other) == (old self).find(other)
  }

  @latest_first = [board] + @latest_first.filter(kept => kept.pair != board.pair)
}

// A link may be anyone's, so its board doesn't replace one that the player has worked on.
pub fn Stacks.keep_linked(edit self, board: Board) {
  spec earlier = (old self).board_for(board.pair)
  claim @find(board.pair) == if earlier == untouched(board.pair) { board } else { earlier }
  claim every other: Pair {
    other == board.pair or @find(other) == (old self).find(other)
  }

  own = @board_for(board.pair)
  @keep(if own == untouched(board.pair) { board } else { own })
}
