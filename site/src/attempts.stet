// The board of each challenge that the player has opened, in the order that they were first opened.
// Its drops are in the ledger.
import json { Json }
import ./board { Board }
import ./bolts { Challenge, starting_board }
import ./kept { Kept, Owner, is_merge_of }
import ./merging { Merged, Stamp }

pub data ForChallenge { challenge: Challenge }
pub ForChallenge is Json

pub ForChallenge is Owner {
  // A challenge's link has no board, which would spoil it.
  takes_links = false

  fn start(self) -> Board { starting_board(@challenge.pair, copy @challenge.bolts) }
}

pub type Attempts { opened: List<Kept<ForChallenge>> = [] }
pub Attempts is Json

pub fn Attempts.new() -> Attempts { Attempts {} }

spec fn Attempts.find(self, challenge: Challenge) -> Kept<ForChallenge>? {
  kept.find(@opened, ForChallenge { challenge })
}

pub fn Attempts.of(self, challenge: Challenge) -> Kept<ForChallenge> {
  kept.find_or_start(@opened, ForChallenge { challenge })
}

pub fn Attempts.challenges(self) -> List<Challenge> { @opened.map(it => it.owner.value.challenge) }

fn Attempts.put_in_place(edit self, attempt: Kept<ForChallenge>) {
  spec challenge = attempt.owner.value.challenge
  claim @find(challenge) == attempt
  claim every other: Challenge { other == challenge or @find(other) == (old self).find(other) }

  match @opened.find_where(it => it.is_for(attempt.owner.value)) {
    some(at) => @opened[at] = attempt
    none => @opened.push(attempt)
  }
}

// Keeps a change that the player has made.
pub fn Attempts.keep(edit self, challenge: Challenge, board: Board, now: Stamp) {
  claim @find(challenge) is some(attempt)
    and attempt.order == board.order
    and attempt.aim == board.aim
    and attempt.changed_at >= now
    and attempt.changed_at > (old self).of(challenge).changed_at
  claim every other: Challenge { other == challenge or @find(other) == (old self).find(other) }

  @put_in_place(@of(challenge).changed_to(board, now))
}

// Opening a challenge lists it, and is no change to its board.
pub fn Attempts.keep_opened(edit self, challenge: Challenge) {
  claim @find(challenge) is not none
  claim every other: Challenge {
    (old self).find(other) is none or @find(other) == (old self).find(other)
  }

  @put_in_place(@of(challenge))
}

pub Attempts is Merged {
  fn merge(edit self, other: Attempts) {
    claim is_merge_of(@opened, old @opened, other.opened)

    kept.merge(edit @opened, other.opened)
  }
}
