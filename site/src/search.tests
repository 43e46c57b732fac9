import ./forecast { chance, verdict }
import ./helpers { ramps }

test "the search agrees with calculating each stack by itself" {
  var best_chance = 0, winners = 0
  for aim in -2..=2 {
    for bits in 0..8192 {
      order = List.filled_by(13, row => if (bits >> row) & 1 == 0 { Kind.a } else { Kind.b })
      board = Board { pair: ramps, order, aim }
      best_chance = max(best_chance, chance(board, :winning))
      if verdict(board) == :wins { winners += 1 }
    }
  }

  found = survey(ramps)
  expect (found.tried, found.winners, found.best_chance) == (40_960, winners, best_chance)
  expect chance(found.best, :winning) == best_chance
}
