import ./helpers { stacked, zigzag }
import ./offer { inspect }
import ./panel { Pair }
import ./shelf { puzzles }

test "a hint finishes the answer that the player has begun" {
  survey = puzzles[0].offer.survey
  expect next_hint(stacked(zigzag, "ABABABABABAAA", aim: 1), survey) == Hint.swap(11)
  expect next_hint(stacked(zigzag, "AB", aim: 1), survey) is none
}

// These panels have the same pegs in every other row, so 64 stacks tie for best at this aim.
test "a hint doesn't swap a panel for one that's no better" {
  pair = Pair([1, 1, 8, 5], [5, 1, 7, 5])
  expect next_hint(stacked(pair, "ABBBBBBBBBBBB", aim: -2), inspect(pair).survey) == Hint.swap(12)
}

test "hints lead from any stack to a best one" (bits: u16, aim: Aim) {
  offer = puzzles[each(0..4)].offer
  var board = Board.alone(offer.pair, :a, aim)
  for row in 0..row_count {
    if (bits >> row) & 1 == 1 { board.order[row] = :b }
  }

  for _ in 0..=row_count {
    match next_hint(board, offer.survey) else break {
      :aim_at(column) => board.aim = column
      :swap(row) => board.order[row] = board.order[row].other()
    }
  }

  expect chance(board, :winning) == offer.survey.best_chance
}
