// Each challenge that the player has opened, and how they left its board. Its drops are in the
// ledger.
import json { Json }
import ./board { Aim, Board, Order }
import ./bolts { Challenge, starting_board }
import ./merging { Merged, Stamp, stamp_after }

pub data Attempt { challenge: Challenge, order: Order, aim: Aim, changed_at: Stamp = 0 }

// These are in the order that they were first opened.
pub type Attempts { pub readonly opened: List<Attempt> = [] }
pub Attempts is Json

pub fn Attempts.new() -> Attempts { Attempts {} }

pub fn Attempts.find(self, challenge: Challenge) -> Attempt? {
  @opened.first_where(attempt => attempt.challenge == challenge)
}

// Anyone can change what's saved, so this board may not keep the bolts.
pub fn Attempts.board_for(self, challenge: Challenge) -> Board {
  left = @find(challenge) else return starting_board(challenge.pair, copy challenge.bolts)
  Board { pair: challenge.pair, order: left.order, aim: left.aim }
}

// Keeps a change that the player has made.
pub fn Attempts.keep(edit self, challenge: Challenge, board: Board, now: Stamp) {
  claim @find(challenge) is some(kept)
    and kept.order == board.order
    and kept.aim == board.aim
    and kept.changed_at >= now
    and kept.changed_at > ((old self).find(challenge)?.changed_at else 0)
  claim every other: Challenge { other == challenge or @find(other) == (old self).find(other) }

  changed_at = stamp_after(@find(challenge)?.changed_at else 0, now)
  attempt = Attempt { challenge, order: board.order, aim: board.aim, changed_at }
  match @opened.find_where(kept => kept.challenge == challenge) {
    some(at) => @opened[at] = attempt
    none => @opened.push(attempt)
  }
}

// Opening a challenge lists it, and is no change to its board.
pub fn Attempts.keep_opened(edit self, challenge: Challenge) {
  claim @find(challenge) is not none
  claim every other: Challenge {
    (old self).find(other) is none or @find(other) == (old self).find(other)
  }

  if @find(challenge) is not none { return }
  start = @board_for(challenge)
  @opened.push(Attempt { challenge, order: start.order, aim: start.aim })
}

pub Attempts is Merged {
  fn merge(edit self, other: Attempts) {
    // No challenge is lost, and each keeps the later of its two boards.
    claim every challenge: Challenge {
      match ((old self).find(challenge), other.find(challenge)) {
        (some(own), some(theirs)) => @find(challenge)
          == if theirs.changed_at > own.changed_at { theirs } else { own }
        (own, none) => @find(challenge) == own
        (none, theirs) => @find(challenge) == theirs
      }
    }

    added = other.opened.filter(theirs => @find(theirs.challenge) is none)
    @opened = @opened.map(own => {
      if other.find(own.challenge) is some(theirs) and theirs.changed_at > own.changed_at {
        theirs
      } else {
        own
      }
    }) + added
  }
}
