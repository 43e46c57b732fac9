// Writes a board for a link, as in "17-71_BABABABABABAB_0", and reads it back.
import ./board { Aim, Board, repeat_pattern, spell }
import ./panel { Odds, Pair, Tooth }

pub fn write(board: Board) -> Text { "{board.pair.spelling()}_{spell(board.order)}_{board.aim}" }

// The pair that this gives hasn't been inspected.
pub fn parse(text: Str) -> Board? {
  [teeth, order, aim] = text.split('_').list() else return none
  [a, b] = teeth.split('-').list() else return none
  Board {
    pair: Pair(try parse_tooth(a), try parse_tooth(b)),
    order: try repeat_pattern(order),
    aim: try Aim.of(try aim.to_int()),
  }
}

fn parse_tooth(digits: Str) -> Tooth? {
  var pegs = List<Odds>()
  for digit in digits.chars { pegs.push(try Odds.of(try digit.to_digit(10))) }
  Tooth.of(pegs)
}

test "any board is read back as it was written" (board: Board) {
  expect parse(write(board)) == board
}

expect parse(each("", "17-71_AB", "17_AB_0", "1-71_AB_0", "10-71_AB_0", "111111-71_AB_0")) is none
expect parse(each("17-71_C_0", "17-71_AB_3", "17-71_AB_x")) is none
