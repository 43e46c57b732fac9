// Every drop that has been released in this browser, by any tab, since the list was last cleared. A
// drop's number is its place here, and drops are added at the end, so no number is shared.
import json { Json }
import ./bolts { Challenge }
import ./cleared { ClearedDrops, among, first_three }
import ./drop { Drop }

// Anyone can change what's saved, so these drops' pairs haven't been inspected.
pub type Ledger {
  pub readonly drops: List<Drop> = [],
  pub readonly cleared: ClearedDrops = ClearedDrops(),
  // The latest clearing's, by which a tab tells a cleared drop from one that was overwritten.
  pub readonly clearing_id: Text? = none,
}

pub Ledger is Json { drops as "rounds", cleared as "spent" }

pub data Entry { number: Int, drop: Drop }

pub fn Ledger.new() -> Ledger { Ledger {} }

pub fn Ledger.drop_ids(self) -> Set<Text> { Set.of(@drops.map(drop => drop.id)) }

pub spec fn Ledger.times_listed(self, id: Str) -> Int { @drops.count(drop => drop.id == id) }

// Whether a cleared drop has been counted in its challenge, or is too late to count.
pub spec fn Ledger.accounts_for(self, drop: Drop) -> Bool {
  challenge = drop.challenge() else return true
  is_here = any other in @cleared.drops + @drops { other.id == drop.id }
  is_here or among(@cleared.drops, challenge).size >= 3
}

// Adds those of a tab's drops that aren't here yet.
pub fn Ledger.add_missing(edit self, own_drops: [Drop]) {
  spec earlier = old @drops

  claim @cleared == old @cleared and @clearing_id == old @clearing_id

  // No earlier drop is lost, altered or renumbered.
  claim @drops.size >= earlier.size and every at, drop in earlier { @drops[at] == drop }

  // None is made up, left out or added twice.
  claim every at in earlier.size..@drops.size { own_drops.has(@drops[at]) }
  claim every drop in own_drops {
    @times_listed(drop.id) == max(1, (old self).times_listed(drop.id))
  }

  var ids = @drop_ids()
  for done, drop in own_drops {
    invariant every id: Text { ids.has(id) == (@times_listed(id) > 0) }
    invariant every id: Text {
      @times_listed(id) == (old self).times_listed(id)
        or (@times_listed(id) == 1 and (old self).times_listed(id) == 0)
    }

    invariant every at in 0..done { ids.has(own_drops[at].id) }

    if ids.has(drop.id) { continue }
    ids.add(drop.id)
    @drops.push(drop)
  }
}

// Clears the drops that have these ids. That's all of them, unless a clearing is being made again
// over drops that it never saw.
pub fn Ledger.clear(edit self, drop_ids: Set<Text>, take id: Text) {
  claim @drops == (old @drops).filter(drop => not drop_ids.has(drop.id))
  claim @clearing_id == id

  // Clearing the whole list leaves each challenge its first three drops.
  spec is_whole = every drop in old @drops { drop_ids.has(drop.id) }
  claim if is_whole { @drops.is_empty() }
  claim every challenge: Challenge {
    not is_whole or first_three(@drops_in(challenge)) == first_three((old self).drops_in(challenge))
  }

  // Only the few that stay are copied, since the list may be very long.
  staying = @drops.filter(drop => not drop_ids.has(drop.id))
  if not staying.is_empty() { @drops.retain(drop => drop_ids.has(drop.id)) }
  @cleared.add(@drops)
  @drops = staying
  @clearing_id = id
}

// A tab's drop still counts in its challenge if it was cleared before it could be saved.
pub fn Ledger.count_cleared(edit self, own_cleared: [Drop]) {
  claim @drops == old @drops and @clearing_id == old @clearing_id
  claim every drop in own_cleared { @accounts_for(drop) }

  @cleared.add(@uncounted(own_cleared))
}

// Those of a tab's cleared drops that should count in their challenges, but aren't here.
pub fn Ledger.uncounted(self, own_cleared: [Drop]) -> List<Drop> {
  claim every drop in own_cleared { result.has(drop) or @accounts_for(drop) }
  claim every drop in result { own_cleared.has(drop) and not @accounts_for(drop) }

  in_challenges = own_cleared.filter(drop => drop.bolts is not none)
  if in_challenges.is_empty() { return [] }
  ids = Set.of(@cleared.drops.map(drop => drop.id) + @drops.map(drop => drop.id))
  in_challenges.filter(drop => not ids.has(drop.id) and @cleared.has_room_for(drop))
}

// A challenge's drops in the order of their release, with the cleared ones that still count.
pub fn Ledger.drops_in(self, challenge: Challenge) -> List<Drop> {
  @cleared.drops.filter(drop => drop.challenge() == challenge)
    + @drops.filter(drop => drop.challenge() == challenge)
}

// What a tab lists, which is every drop but the one that's still falling there.
pub fn Ledger.entries(self, falling_id: Text?) -> List<Entry> {
  claim every entry in result {
    @drops.get(entry.number - 1) == entry.drop and entry.drop.id != falling_id
  }

  claim every at, drop in @drops {
    drop.id == falling_id or result.has(Entry { number: at + 1, drop })
  }

  claim every at in 1..result.size { result[at - 1].number < result[at].number }

  var listed = List<Entry>()
  for at, drop in @drops {
    if drop.id != falling_id { listed.push(Entry { number: at + 1, drop }) }
  }

  listed
}
