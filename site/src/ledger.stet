// Every drop that has been released in this browser, by any tab, since the list was last cleared. A
// drop's number is its place here, and drops are added at the end, so no number is shared.
import json { Json }
import ./bolts { Challenge }
import ./round { Round }
import ./spent { Spent, among, first_three }

// Anyone can change what's saved, so these rounds' pairs haven't been inspected.
pub type Ledger {
  pub readonly rounds: List<Round> = [],
  pub readonly spent: Spent = Spent(),
  // The latest clearing's, by which a tab tells a cleared drop from one that was overwritten.
  pub readonly clearing_id: Text? = none,
}

pub Ledger is Json

pub data Entry { number: Int, round: Round }

pub fn Ledger.new() -> Ledger { Ledger {} }

pub spec fn Ledger.times_noted(self, id: Str) -> Int { @rounds.count(round => round.id == id) }

// Whether a cleared drop has been counted in its challenge, or is too late to count.
pub spec fn Ledger.accounts_for(self, cleared: Round) -> Bool {
  challenge = cleared.challenge() else return true
  is_noted = any round in @spent.rounds + @rounds { round.id == cleared.id }
  is_noted or among(@spent.rounds, challenge).size >= 3
}

// Adds those of a tab's drops that aren't here yet.
pub fn Ledger.keep(edit self, released: [Round]) {
  spec earlier = old @rounds

  claim @spent == old @spent and @clearing_id == old @clearing_id

  // No earlier drop is lost, altered or renumbered.
  claim @rounds.size >= earlier.size and every at, round in earlier { @rounds[at] == round }

  // None is made up, left out or added twice.
  claim every at in earlier.size..@rounds.size { released.has(@rounds[at]) }
  claim every round in released {
    @times_noted(round.id) == max(1, (old self).times_noted(round.id))
  }

  var noted = Set.of(@rounds.map(round => round.id))
  for done, round in released {
    invariant every id: Text { noted.has(id) == (@times_noted(id) > 0) }
    invariant every id: Text {
      @times_noted(id) == (old self).times_noted(id)
        or (@times_noted(id) == 1 and (old self).times_noted(id) == 0)
    }

    invariant every at in 0..done { noted.has(released[at].id) }

    if noted.has(round.id) { continue }
    noted.add(round.id)
    @rounds.push(round)
  }
}

pub fn Ledger.clear(edit self, take id: Text) {
  claim @rounds.is_empty() and @clearing_id == id

  // Each challenge keeps its first three drops.
  claim every challenge: Challenge {
    first_three(@drops_in(challenge)) == first_three((old self).drops_in(challenge))
  }

  @spent.add(@rounds)
  @rounds = []
  @clearing_id = id
}

// Makes a clearing again, and leaves the drops that it never saw.
pub fn Ledger.clear_only(edit self, round_ids: Set<Text>, take id: Text) {
  claim @rounds == (old @rounds).filter(round => not round_ids.has(round.id))
  claim @clearing_id == id

  @spent.add(@rounds.filter(round => round_ids.has(round.id)))
  @rounds = @rounds.filter(round => not round_ids.has(round.id))
  @clearing_id = id
}

// A tab's drop still counts in its challenge if it was cleared before it could be saved.
pub fn Ledger.keep_cleared(edit self, cleared: [Round]) {
  claim @rounds == old @rounds and @clearing_id == old @clearing_id
  claim every round in cleared { @accounts_for(round) }

  @spent.add(@uncounted(cleared))
}

// Those of a tab's cleared drops that should count in their challenges, but aren't here.
pub fn Ledger.uncounted(self, cleared: [Round]) -> List<Round> {
  claim every round in cleared { result.has(round) or @accounts_for(round) }
  claim every round in result { cleared.has(round) and not @accounts_for(round) }

  in_challenges = cleared.filter(round => round.bolts is not none)
  if in_challenges.is_empty() { return [] }
  noted = Set.of(@spent.rounds.map(round => round.id) + @rounds.map(round => round.id))
  in_challenges.filter(round => not noted.has(round.id) and @spent.has_room_for(round))
}

// A challenge's drops in the order of their release, with the cleared ones that still count.
pub fn Ledger.drops_in(self, challenge: Challenge) -> List<Round> {
  @spent.rounds.filter(round => round.challenge() == challenge)
    + @rounds.filter(round => round.challenge() == challenge)
}

// What a tab lists, which is every drop but the one that's still falling there.
pub fn Ledger.entries(self, falling_id: Text?) -> List<Entry> {
  claim every entry in result {
    @rounds.get(entry.number - 1) == entry.round and entry.round.id != falling_id
  }

  claim every at, round in @rounds {
    round.id == falling_id or result.has(Entry { number: at + 1, round })
  }

  claim every at in 1..result.size { result[at - 1].number < result[at].number }

  var listed = List<Entry>()
  for at, round in @rounds {
    if round.id != falling_id { listed.push(Entry { number: at + 1, round }) }
  }

  listed
}
