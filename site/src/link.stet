// Writes a board for a link, as in "17-71_BABABABABABAB_0", or a challenge, as in
// "17-71_xxBxxxAxxxxxB", and reads it back.
import ./board { Aim, Board, repeat_pattern, spell }
import ./bolts { Bolts, Challenge }
import ./panel { Kind, Odds, Pair, Tooth }

pub fn write(board: Board) -> Text { "{board.pair.spelling()}_{spell(board.order)}_{board.aim}" }

// The pair that this gives hasn't been inspected.
pub fn parse(text: Str) -> Board? {
  [teeth, order, aim] = text.split('_').list() else return none
  Board {
    pair: try parse_pair(teeth),
    order: try repeat_pattern(order),
    aim: try Aim.of(try aim.to_int()),
  }
}

pub fn write_challenge(challenge: Challenge) -> Text {
  "{challenge.pair.spelling()}_{spell_bolts(challenge.bolts)}"
}

pub fn spell_bolts(bolts: Bolts) -> Text { bolts.map(bolt => bolt?.letter else "x").join("") }

pub fn parse_challenge(text: Str) -> Challenge? {
  [teeth, letters] = text.split('_').list() else return none
  var rows = List<Kind?>()
  for letter in letters.lower_ascii().chars {
    rows.push(if letter == 'x' { none } else { some(try Kind.from_name("{letter}")) })
  }

  Challenge { pair: try parse_pair(teeth), bolts: try Bolts.of(rows) }
}

fn parse_pair(teeth: Str) -> Pair? {
  [a, b] = teeth.split('-').list() else return none
  Pair(try parse_tooth(a), try parse_tooth(b))
}

fn parse_tooth(digits: Str) -> Tooth? {
  var pegs = List<Odds>()
  for digit in digits.chars { pegs.push(try Odds.of(try digit.to_digit(10))) }
  Tooth.of(pegs)
}

test "any board is read back as it was written" (board: Board) {
  expect parse(write(board)) == board
}

expect parse(each("", "17-71_AB", "17_AB_0", "1-71_AB_0", "10-71_AB_0", "111111-71_AB_0")) is none
expect parse(each("17-71_C_0", "17-71_AB_3", "17-71_AB_x")) is none

test "a challenge is written as it was read" {
  text = each("17-71_xxBxxxAxxxxxB", "1557-55417_BBBBBBxxxxxxx", "327-3715_xxxxxxxxxxxxA")
  expect parse_challenge(text).map(write_challenge) == text
}

test "a challenge gives all thirteen rows, and bolts one to six" {
  rows = each("xxxxxxxxxxxxx", "BABABABxxxxxx", "xxB", "xxBxxxAxxxxxBx", "xxCxxxAxxxxxB", "")
  expect parse_challenge("17-71_{rows}") is none
}

expect parse_challenge(each("", "17-71", "17_xxBxxxAxxxxxB", "17-71_xxBxxxAxxxxxB_0")) is none
