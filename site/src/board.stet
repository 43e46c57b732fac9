// A board is a stack of panels under a chute. A ball meets one peg in each panel, which sends it a
// column to the left or to the right. So a ball's place is just how often it has gone right, and
// that's what `rights` means everywhere.
import json { Json }
import ./panel { Kind, Odds, Pair }

// This is odd, so that no ball can finish straight below the chute, between the two bins.
pub const row_count = 13
pub const pocket_count = row_count + 1

// The chute has five places, which is enough to aim at every peg of the longest tooth.
pub const widest_aim = 2

pub type Aim = Int where -widest_aim <= it <= widest_aim

// The panels of a stack, from the top down.
pub type Order = List<Kind> where it.size == row_count

pub data Board { pair: Pair, order: Order, aim: Aim }
pub Board is Json

// A stack of one kind of panel.
pub fn Board.alone(pair: Pair, kind: Kind, aim: Aim) -> Board {
  claim result.pair == pair and result.aim == aim
  claim every stacked in result.order { stacked == kind }

  Board { pair, order: List.filled(row_count, kind), aim }
}

// The column in which a ball arrives at `row`.
pub fn Board.column(self, row: Int, rights: Int) -> Int {
  lefts = row - rights
  @aim + rights - lefts
}

// The odds of the peg that a ball meets there. The balls, the forecast and the picture all ask
// this.
pub fn Board.odds(self, row: Int, rights: Int) -> Odds {
  require 0 <= rights <= row < row_count

  // It's the peg of that row's own panel, in the column that the ball has bounced to.
  spec panel = if @order[row] == :a { @pair.a } else { @pair.b }
  claim result == panel.odds_at(@aim + 2 * rights - row)

  @pair.panel(@order[row]).odds_at(@column(row, rights))
}

// The tray moves with the chute. It has a pocket for each place where a ball can finish, and they
// are numbered from the left.
pub type Pocket = Int where 0 <= it < pocket_count

pub type Bin = losing | winning

pub fn bin_of(pocket: Int) -> Bin {
  if pocket < pocket_count / 2 { :losing } else { :winning }
}

pub proof fn left_loses_and_right_wins(board: Board, pocket: Pocket) {
  claim (bin_of(pocket) == :losing) == (board.column(row_count, pocket) < board.aim)
  claim (bin_of(pocket) == :winning) == (board.column(row_count, pocket) > board.aim)
}

// Fills a stack by repeating a pattern such as "aab" or "A B".
pub fn repeat_pattern(pattern: Str) -> Order? {
  var kinds = List<Kind>()
  for letter in pattern.lower_ascii().chars {
    if letter != ' ' { kinds.push(try Kind.from_name("{letter}")) }
  }

  if not (1 <= kinds.size <= row_count) { return none }
  List.filled_by(row_count, row => kinds[row % kinds.size])
}

pub fn spell(order: [Kind]) -> Text { order.map(kind => kind.letter).join("") }
