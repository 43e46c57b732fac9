// The cleared drops that still count, which are the first three of each challenge.
import json { Json }
import ./bolts { Challenge, drops_allowed }
import ./drop { Drop }
import ./link

pub type ClearedDrops { pub readonly drops: List<Drop> = [] }

// These are saved as links spell them. So clearing always shortens what's saved, and works when
// storage is full, even if every drop still counts.
pub data Brief { id: Text, challenge: Text?, board: Text, won: Int }
pub Brief is Json

pub ClearedDrops is StandIn {
  fn stand_in(self) -> List<Brief> { @drops.map(brief_of) }

  fn from_stand_in(take briefs: List<Brief>) -> ClearedDrops? {
    var drops = List<Drop>()
    for brief in briefs { drops.push(try drop_of(brief)) }
    ClearedDrops { drops }
  }
}

fn brief_of(drop: Drop) -> Brief {
  challenge = drop.challenge().map(link.write_challenge)
  Brief { id: drop.id, challenge, board: link.write(drop.board), won: drop.won }
}

fn drop_of(brief: Brief) -> Drop? {
  challenge = try link.parse_challenge(try brief.challenge)
  Drop { id: brief.id, board: try link.parse(brief.board), won: brief.won, bolts: challenge.bolts }
}

pub fn ClearedDrops.new() -> ClearedDrops { ClearedDrops {} }

pub spec fn first_three(drops: [Drop]) -> [Drop] { drops[..min(3, drops.size)] }

pub spec fn among(drops: [Drop], challenge: Challenge) -> [Drop] {
  drops.filter(drop => drop.challenge() == challenge)
}

pub fn ClearedDrops.has_room_for(self, cleared: Drop) -> Bool {
  claim result == (cleared.challenge() is some(challenge) and among(@drops, challenge).size < 3)

  challenge = cleared.challenge() else return false
  @drops.count(drop => drop.challenge() == challenge) < drops_allowed
}

// Keeps those of these drops that count, which are taken to be later than any that are here.
pub fn ClearedDrops.add(edit self, cleared: [Drop]) {
  claim every challenge: Challenge {
    first_three(among(@drops, challenge))
      == first_three(among(old @drops, challenge) + among(cleared, challenge))
  }

  // None that was here is lost, and none is left out while its challenge has room.
  claim every drop in old @drops { @drops.has(drop) }
  claim every drop in cleared { @drops.has(drop) or not @has_room_for(drop) }

  var counts = Map<Challenge, Int>()
  for done, drop in @drops {
    invariant every challenge: Challenge {
      (counts.get(challenge) else 0) == among(@drops[..done], challenge).size
    }

    counts.get_or_insert(drop.challenge() else continue, 0) += 1
  }

  for done, drop in cleared {
    invariant every challenge: Challenge {
      (counts.get(challenge) else 0) == among(@drops, challenge).size
    }

    invariant every challenge: Challenge {
      first_three(among(@drops, challenge))
        == first_three(among(old @drops, challenge) + among(cleared[..done], challenge))
    }

    invariant every kept in old @drops { @drops.has(kept) }
    invariant every seen in cleared[..done] { @drops.has(seen) or not @has_room_for(seen) }

    edit count = counts.get_or_insert(drop.challenge() else continue, 0)
    if count >= drops_allowed { continue }
    count += 1
    @drops.push(drop)
  }
}
