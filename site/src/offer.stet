// The stall only plays with an Offer, and only a pair that passes inspection can be one. With
// bolts, the stack that wins has to keep them.
import ./ball { ticket_count }
import ./board { Board, widest_aim }
import ./bolts { Bolts }
import ./forecast { chance, tickets_into, verdict }
import ./panel { Kind, Pair }
import ./search { Survey, is_set_up_of, survey }

pub type Offer { pub readonly pair: Pair, pub readonly bolts: Bolts?, pub readonly survey: Survey }
  // Each panel loses alone, wherever the chute is aimed.
  claim every kind: Kind {
    every aim in -widest_aim..=widest_aim { verdict(Board.alone(@pair, kind, aim)) == :loses }
  }
  // Some stack of these same panels wins, with the bolts in place.
  claim is_set_up_of(@survey.best, @pair, @bolts) and verdict(@survey.best) == :wins
  // The figures that the page quotes are this pair's own.
  claim @survey.has_best_of(@pair, @bolts) and @survey.has_counts_of(@pair, @bolts)

pub type Refusal = does_not_lose(Kind) | no_mixture_wins(best_chance: Int)

pub spec fn Refusal.is_true_of(self, pair: Pair, bolts: Bolts?) -> Bool {
  match self {
    :does_not_lose(kind) => any aim in -widest_aim..=widest_aim {
      2 * tickets_into(Board.alone(pair, kind, aim), :losing) <= ticket_count
    }
    :no_mixture_wins(best) => 2 * best <= ticket_count and is_best_chance(pair, bolts, best)
  }
}

// One of these set-ups has this chance of winning, and none has more.
pub spec fn is_best_chance(pair: Pair, bolts: Bolts?, best: Int) -> Bool {
  is_reached = any board: Board {
    is_set_up_of(board, pair, bolts) and tickets_into(board, :winning) == best
  }

  is_beaten = any board: Board {
    is_set_up_of(board, pair, bolts) and tickets_into(board, :winning) > best
  }

  is_reached and not is_beaten
}

pub fn inspect(pair: Pair, bolts: Bolts? = none) -> Offer {
  claim if succeeds { result.pair == pair and result.bolts == bolts }

  // Since every refusal is true, no good pair is turned away.
  claim if fails refusal { refusal.is_true_of(pair, bolts) }

  if not loses_alone(pair, :a) { fail Refusal.does_not_lose(:a) }
  if not loses_alone(pair, :b) { fail Refusal.does_not_lose(:b) }
  found = survey(pair, bolts: bolts)
  if verdict(found.best) != :wins { fail Refusal.no_mixture_wins(found.best_chance) }
  Offer { pair, bolts, survey: found }
}

pub fn loses_alone(pair: Pair, kind: Kind) -> Bool {
  claim result == every aim in -widest_aim..=widest_aim {
    2 * tickets_into(Board.alone(pair, kind, aim), :losing) > ticket_count
  }

  for aim in -widest_aim..=widest_aim {
    if verdict(Board.alone(pair, kind, aim)) != :loses { return false }
  }

  true
}

// The chance of winning with one kind of panel, at the aim that suits it best.
pub fn best_alone(pair: Pair, kind: Kind) -> Int {
  claim any aim in -widest_aim..=widest_aim {
    tickets_into(Board.alone(pair, kind, aim), :winning) == result
  }

  claim every aim in -widest_aim..=widest_aim {
    tickets_into(Board.alone(pair, kind, aim), :winning) <= result
  }

  var best = 0
  for aim in -widest_aim..=widest_aim {
    best = max(best, chance(Board.alone(pair, kind, aim), :winning))
  }

  best
}
