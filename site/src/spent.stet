// The cleared drops that still count, which are the first three of each challenge.
import json { Json }
import ./bolts { Challenge }
import ./link
import ./progress { drops_allowed }
import ./round { Round }

pub type Spent { pub readonly rounds: List<Round> = [] }

// These are saved as links spell them. So clearing always shortens what's saved, and works when
// storage is full, even if every drop still counts.
pub data Brief { id: Text, challenge: Text?, board: Text, won: Int }
pub Brief is Json

pub Spent is StandIn {
  fn stand_in(self) -> List<Brief> { @rounds.map(brief_of) }

  fn from_stand_in(take briefs: List<Brief>) -> Spent? {
    var rounds = List<Round>()
    for brief in briefs { rounds.push(try round_of(brief)) }
    Spent { rounds }
  }
}

fn brief_of(round: Round) -> Brief {
  challenge = round.challenge().map(link.write_challenge)
  Brief { id: round.id, challenge, board: link.write(round.board), won: round.won }
}

fn round_of(brief: Brief) -> Round? {
  challenge = try link.parse_challenge(try brief.challenge)
  Round { id: brief.id, board: try link.parse(brief.board), won: brief.won, bolts: challenge.bolts }
}

pub fn Spent.new() -> Spent { Spent {} }

// Keeps those of these drops that count, which are taken to be later than any that are here.
pub fn Spent.add(edit self, cleared: [Round]) {
  var counts = Map<Challenge, Int>()
  for round in @rounds {
    counts.get_or_insert(round.challenge() else continue, 0) += 1
  }

  for round in cleared {
    edit count = counts.get_or_insert(round.challenge() else continue, 0)
    if count < drops_allowed { @rounds.push(round) }
    count += 1
  }
}
