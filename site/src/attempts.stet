// Each challenge that the player has opened, and how they left its board. Its drops are in the
// ledger.
import json { Json }
import ./board { Aim, Board, Order }
import ./bolts { Challenge, starting_board }

pub data Attempt { challenge: Challenge, order: Order, aim: Aim }

// These are in the order that they were first opened.
pub type Attempts { pub readonly opened: List<Attempt> = [] }
pub Attempts is Json

pub fn Attempts.new() -> Attempts { Attempts {} }

pub fn Attempts.find(self, challenge: Challenge) -> Attempt? {
  @opened.first_where(attempt => attempt.challenge == challenge)
}

// Anyone can change what's saved, so this board may not keep the bolts.
pub fn Attempts.board_for(self, challenge: Challenge) -> Board {
  left = @find(challenge) else return starting_board(challenge.pair, copy challenge.bolts)
  Board { pair: challenge.pair, order: left.order, aim: left.aim }
}

pub fn Attempts.keep(edit self, attempt: Attempt) {
  claim @find(attempt.challenge) == attempt
  claim every other: Challenge {
    other == attempt.challenge or @find(other) == (old self).find(other)
  }

  match @opened.find_where(kept => kept.challenge == attempt.challenge) {
    some(at) => @opened[at] = attempt
    none => @opened.push(attempt)
  }
}
