// A challenge is a pair with some of its rows bolted to one panel. Ordinary play has no bolts, so
// whatever serves both takes a `Bolts?`.
import json { Json }
import ./board { Board, Order, row_count }
import ./panel { Kind, Pair }

pub const most_bolts = 6

// How many drops a player has to win a challenge.
pub const drops_allowed = 3

// The panel that each row is bolted to, from the top down. A free row has none.
pub type Bolts = List<Kind?>
  where it.size == row_count and 1 <= it.count(bolt => bolt is not none) <= most_bolts

// Anyone can write a link or change what's saved, so this hasn't been inspected.
pub data Challenge { pair: Pair, bolts: Bolts }
pub Challenge is Json

pub fn bolt_in(bolts: Bolts?, row: Int) -> Kind? {
  require 0 <= row < row_count

  (try bolts)[row]
}

pub fn allows(bolts: Bolts?, row: Int, kind: Kind) -> Bool {
  require 0 <= row < row_count
  claim result == (bolt_in(bolts, row) is none or bolt_in(bolts, row) == kind)

  bolt_in(bolts, row) != kind.other()
}

pub fn keeps_bolts(order: Order, bolts: Bolts?) -> Bool {
  claim result == every row in 0..row_count { allows(bolts, row, order[row]) }

  for row, kind in order {
    if not allows(bolts, row, kind) { return false }
  }

  true
}

// Each bolted row gets its bolt's panel, and each free row the one that was asked for.
pub fn with_bolts(asked: Order, bolts: Bolts?) -> Order {
  claim keeps_bolts(result, bolts)
  claim every row in 0..row_count { result[row] == (bolt_in(bolts, row) else asked[row]) }
  claim if keeps_bolts(asked, bolts) { result == asked }

  List.filled_by(row_count, row => bolt_in(bolts, row) else asked[row])
}

// Play starts with the free rows A, under the middle.
pub fn starting_board(pair: Pair, bolts: Bolts?) -> Board {
  Board { pair, order: with_bolts(List.filled(row_count, Kind.a), bolts), aim: 0 }
}

pub fn free_rows(bolts: Bolts?) -> List<Int> {
  List.filled_by(row_count, row => Int(row)).filter(row => bolt_in(bolts, row) is none)
}

// Moves a panel past the bolts. `from` and `to` count only the free rows.
pub fn with_panel_moved(take order: Order, bolts: Bolts?, from: Int, to: Int) -> Order {
  rows = free_rows(bolts)
  var kinds = rows.map(row => order[row])
  kind = kinds.remove(from)
  kinds.insert(to, kind)
  for place, row in rows { order[row] = kinds[place] }
  order
}
