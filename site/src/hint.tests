import random
import ./helpers { numbered, stacked, zigzag }
import ./offer { Offer, inspect }
import ./panel { Odds, Pair }
import ./shelf { puzzles }

test "a hint finishes the answer that the player has begun" {
  survey = puzzles[0].offer.survey
  expect next_hint(stacked(zigzag, "ABABABABABAAA", aim: 1), survey) == Hint.swap(11)
  expect next_hint(stacked(zigzag, "AB", aim: 1), survey) is none
}

// These panels have the same pegs in every other row, so 64 stacks tie for best at this aim.
test "a hint doesn't swap a panel for one that's no better" {
  pair = Pair([1, 1, 8, 5], [5, 1, 7, 5])
  expect next_hint(stacked(pair, "ABBBBBBBBBBBB", aim: -2), inspect(pair).survey) == Hint.swap(12)
}

fn follow(edit board: Board, hint: Hint) {
  match hint {
    :aim_at(column) => board.aim = column
    :swap(row) => board.order[row] = board.order[row].other()
  }
}

test "hints lead from any stack to a best one" (bits: u16, aim: Aim) {
  offer = puzzles[each(0..4)].offer
  var board = Board.alone(offer.pair, :a, aim)
  for row in 0..row_count {
    if (bits >> row) & 1 == 1 { board.order[row] = :b }
  }

  for _ in 0..=row_count {
    follow(edit board, next_hint(board, offer.survey) else break)
  }

  expect chance(board, :winning) == offer.survey.best_chance
}

fn changes_between(one: Board, other: Board) -> Int {
  Int(one.aim != other.aim)
    + List.filled_by(13, row => Int(one.order[row] != other.order[row])).sum()
}

fn every_board(pair: Pair) -> List<Board> {
  List.filled_by(40_960, number => numbered(pair, number % 8192, number / 8192 - 2))
}

// With so few kinds of peg, stacks often tie.
fn random_offer(edit luck: random.Rng) -> Offer {
  loop {
    teeth = List.filled_by(2, _ => List.filled_by(4, _ => Odds([1, 5, 8][luck.below(3)])))
    return inspect(Pair(teeth[0], teeth[1])) catch _ { continue }
  }
}

test "each hint brings a stack one change nearer to being a best one" {
  var luck = random.new(each(0..30))
  offer = random_offer(edit luck)
  boards = every_board(offer.pair)
  best = boards.filter(board => chance(board, :winning) == offer.survey.best_chance)
  for start in luck.sample(boards, 20) {
    var board = copy start
    fewest = best.map(goal => changes_between(start, goal)).min() else panic("there's a best")
    for _ in 0..fewest {
      follow(edit board, next_hint(board, offer.survey) else panic("the hints ran out"))
    }

    expect best.has(board) and next_hint(board, offer.survey) is none
  }
}
