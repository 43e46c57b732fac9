// The stall only plays with an Offer, and only a pair that passes inspection can be one.
import ./board { Board, widest_aim }
import ./forecast { chance, verdict }
import ./panel { Kind, Pair }
import ./search { Survey, survey }

pub type Offer { pub readonly pair: Pair, pub readonly survey: Survey }
  // Each panel loses alone, wherever the chute is aimed.
  claim every kind: Kind {
    every aim in -widest_aim..=widest_aim { verdict(Board.alone(@pair, kind, aim)) == :loses }
  }
  // Some stack of these same panels wins.
  claim @survey.best.pair == @pair and verdict(@survey.best) == :wins

pub type Refusal = does_not_lose(Kind) | no_mixture_wins(best_chance: Int)

pub fn inspect(pair: Pair) -> Offer {
  claim if succeeds { result.pair == pair }

  if not loses_alone(pair, :a) { fail Refusal.does_not_lose(:a) }
  if not loses_alone(pair, :b) { fail Refusal.does_not_lose(:b) }

  // Nothing is proved of the search, so its best order is calculated again, with these panels.
  found = survey(pair)
  best = Board { ..found.best, pair }
  if verdict(best) != :wins { fail Refusal.no_mixture_wins(found.best_chance) }
  Offer { pair, survey: Survey { ..found, best } }
}

pub fn loses_alone(pair: Pair, kind: Kind) -> Bool {
  for aim in -widest_aim..=widest_aim {
    if verdict(Board.alone(pair, kind, aim)) != :loses { return false }
  }

  true
}

// The chance of winning with one kind of panel, at the aim that suits it best.
pub fn best_alone(pair: Pair, kind: Kind) -> Int {
  var best = 0
  for aim in -widest_aim..=widest_aim {
    best = max(best, chance(Board.alone(pair, kind, aim), :winning))
  }

  best
}
