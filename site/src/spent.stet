// The cleared drops that still count, which are the first three of each challenge.
import json { Json }
import ./bolts { Challenge }
import ./link
import ./progress { drops_allowed }
import ./round { Round }

pub type Spent { pub readonly rounds: List<Round> = [] }

// These are saved as links spell them. So clearing always shortens what's saved, and works when
// storage is full, even if every drop still counts.
pub data Brief { id: Text, challenge: Text?, board: Text, won: Int }
pub Brief is Json

pub Spent is StandIn {
  fn stand_in(self) -> List<Brief> { @rounds.map(brief_of) }

  fn from_stand_in(take briefs: List<Brief>) -> Spent? {
    var rounds = List<Round>()
    for brief in briefs { rounds.push(try round_of(brief)) }
    Spent { rounds }
  }
}

fn brief_of(round: Round) -> Brief {
  challenge = round.challenge().map(link.write_challenge)
  Brief { id: round.id, challenge, board: link.write(round.board), won: round.won }
}

fn round_of(brief: Brief) -> Round? {
  challenge = try link.parse_challenge(try brief.challenge)
  Round { id: brief.id, board: try link.parse(brief.board), won: brief.won, bolts: challenge.bolts }
}

pub fn Spent.new() -> Spent { Spent {} }

pub spec fn first_three(drops: [Round]) -> [Round] { drops[..min(3, drops.size)] }

pub spec fn among(rounds: [Round], challenge: Challenge) -> [Round] {
  rounds.filter(round => round.challenge() == challenge)
}

pub fn Spent.has_room_for(self, cleared: Round) -> Bool {
  claim result == (cleared.challenge() is some(challenge) and among(@rounds, challenge).size < 3)

  challenge = cleared.challenge() else return false
  @rounds.count(round => round.challenge() == challenge) < drops_allowed
}

// Keeps those of these drops that count, which are taken to be later than any that are here.
pub fn Spent.add(edit self, cleared: [Round]) {
  claim every challenge: Challenge {
    first_three(among(@rounds, challenge))
      == first_three(among(old @rounds, challenge) + among(cleared, challenge))
  }

  // None that was here is lost, and none is left out while its challenge has room.
  claim every round in old @rounds { @rounds.has(round) }
  claim every round in cleared { @rounds.has(round) or not @has_room_for(round) }

  var counts = Map<Challenge, Int>()
  for done, round in @rounds {
    invariant every challenge: Challenge {
      (counts.get(challenge) else 0) == among(@rounds[..done], challenge).size
    }

    counts.get_or_insert(round.challenge() else continue, 0) += 1
  }

  for done, round in cleared {
    invariant every challenge: Challenge {
      (counts.get(challenge) else 0) == among(@rounds, challenge).size
    }

    invariant every challenge: Challenge {
      first_three(among(@rounds, challenge))
        == first_three(among(old @rounds, challenge) + among(cleared[..done], challenge))
    }

    invariant every kept in old @rounds { @rounds.has(kept) }
    invariant every seen in cleared[..done] { @rounds.has(seen) or not @has_room_for(seen) }

    edit count = counts.get_or_insert(round.challenge() else continue, 0)
    if count >= drops_allowed { continue }
    count += 1
    @rounds.push(round)
  }
}
