import ./forecast { chance, verdict }
import ./board { spell }
import ./helpers { challenge_of, numbered, ramps, zigzag }

// Besides two that mix well, these have teeth of unequal lengths, a best that only ties, no stack
// better than another, and the worst and best odds.
const varied_pairs = [
  ramps,
  zigzag,
  Pair([9, 1, 4], [2, 2, 8, 5, 6]),
  Pair([1, 5], [5, 1]),
  Pair([5, 5], [5, 5]),
  Pair([1, 1], [1, 1]),
  Pair([8, 8], [9, 9]),
]

test "the search agrees with calculating each stack by itself" {
  pair = varied_pairs[each(0..7)]
  var best_at_aim = [0; 5], winners = List<Board>()
  for aim in -2..=2 {
    for bits in 0..8192 {
      order = List.filled_by(13, row => if (bits >> row) & 1 == 0 { Kind.a } else { Kind.b })
      board = Board { pair, order, aim }
      best_at_aim[aim + 2] = max(best_at_aim[aim + 2], chance(board, :winning))
      if verdict(board) == :wins { winners.push(board) }
    }
  }

  best_chance = best_at_aim.max() else panic("there are five aims")
  found = survey(pair)
  expect (found.tried, found.winners, found.best_chance) == (40_960, winners.size, best_chance)
  expect chance(found.best, :winning) == best_chance

  best_winners = winners.filter(board => chance(board, :winning) == best_chance)
  expect found.best_winners.size == best_winners.size
  expect best_winners.all(board => found.best_winners.has(board))

  best_aims = [-2, -1, 0, 1, 2].filter(aim => best_at_aim[aim + 2] == best_chance)
  expect best_aims.all(aim => found.best.aim.abs() <= aim.abs())
}

// These came from a separate program.
test "the stock pairs have the winners and the best that were worked out elsewhere" {
  (pair, winners, best_chance) = each(
    (zigzag, 5465, 9_376_247_882_008),
    (Pair([1, 3, 3, 8], [7, 1, 5, 5]), 2504, 8_256_993_368_576),
    (Pair([1, 7, 6, 3], [6, 3, 1, 7]), 398, 5_993_190_093_690),
    (Pair([1, 5, 5, 7], [5, 5, 4, 1, 7]), 269, 6_191_077_477_150),
  )
  found = survey(pair)
  expect (found.winners, found.best_chance) == (winners, best_chance)
}

test "with bolts, the search agrees with calculating each stack that keeps them" {
  pair = varied_pairs[each(0..7)]
  rows = each("xxBxxxAxxxxxB", "Bxxxxxxxxxxxx", "AxBxAxxxxxBBA")
  all = List.filled_by(40_960, number => numbered(pair, number % 8192, number / 8192 - 2))
  boards = all.filter(board => {
    letters = spell(board.order)
    List.filled_by(13, row => rows[row] == 'x' or rows[row] == letters[row]).all(it => it)
  })

  best_chance = boards.map(board => chance(board, :winning)).max() else panic("there are some")
  winners = boards.filter(board => verdict(board) == :wins)
  found = survey(pair, bolts: challenge_of("11-11_{rows}").bolts)
  expect (found.tried, found.winners, found.best_chance) == (boards.size, winners.size, best_chance)
  expect boards.has(found.best) and chance(found.best, :winning) == best_chance
  expect Set.of(found.best_winners)
    == Set.of(winners.filter(board => chance(board, :winning) == best_chance))
}
