import ./board { Board, row_count, spell }
import ./forecast { spread, verdict }
import ./helpers { stacked }
import ./panel { Kind }

// This is above zero if the average ball finishes to the right of the chute.
fn drift(board: Board) -> Int {
  var total = 0
  for pocket, tickets in spread(board, row_count) { total += tickets * (2 * pocket - row_count) }
  total
}

// Some pairs win only by parking balls just past the line, which makes a poor paradox.
test "each stock pair drifts left alone, and right when it's best stacked" {
  offer = puzzles[each(0..4)].offer
  expect drift(Board.alone(offer.pair, each(Kind.a, Kind.b), each(-2..3))) < 0
  expect drift(offer.survey.best) > 0
}

test "the stock pairs don't all have the same answer" {
  expect puzzles.map(puzzle => spell(puzzle.offer.survey.best.order))
    == ["BABABABABABAB", "ABABABABABABA", "BBAABBAABBAAB", "AABABABABABAA"]
}

test "taking turns won't do for Two-Step, as its clue says" {
  expect verdict(stacked(puzzles[2].offer.pair, each("AB", "BA"), aim: each(-2..3))) == :loses
}
