// A board as the player left it. Pairs and challenges keep theirs in this one shape, and differ in
// just two ways: only a pair can be given a board by a link, and each has its own order of listing.
// Those are in stacks.stet and attempts.stet.
import format { Flat }
import json { Json }
import ./board { Aim, Board, Order }
import ./merging { Stamp, stamp_after }

// What a board is kept for, which is a pair or a challenge.
pub trait Owner: Key + Copy + Owned {
  const takes_links: Bool
  start(self) -> Board uses nothing
}

// The owner's one field, "pair" or "challenge", is saved in line with the others.
pub data Kept<O: Owner> { owner: Flat<O>, order: Order, aim: Aim, changed_at: Stamp = 0 }
pub Kept<O: Owner + Json> is Json

pub fn Kept.new(take owner: O, board: Board, changed_at: Stamp) -> Kept<O> {
  Kept { owner: Flat(owner), order: board.order, aim: board.aim, changed_at }
}

pub fn Kept.is_for(self, owner: O) -> Bool { @owner.value == owner }

// Anyone can change what's saved, so this may not keep a challenge's bolts.
pub fn Kept.board(self) -> Board { Board { ..@owner.value.start(), order: @order, aim: @aim } }

pub fn Kept.changed_to(self, board: Board, now: Stamp) -> Kept<O> {
  Kept(@owner.value, board, stamp_after(@changed_at, now))
}

// Whether it's still the starting board, and the player has never changed it.
pub fn Kept.is_untouched(self) -> Bool { @changed_at == 0 and @board() == @owner.value.start() }

// A link's board is no change of the player's, so it only outranks an untouched one.
pub fn Kept.outranks(self, other: Kept<O>) -> Bool {
  claim if @changed_at != other.changed_at or not O.takes_links {
    result == (@changed_at > other.changed_at)
  }

  if @changed_at != other.changed_at { return @changed_at > other.changed_at }
  O.takes_links and other.is_untouched() and not @is_untouched()
}

pub fn find<O: Owner>(boards: [Kept<O>], owner: O) -> Kept<O>? {
  claim if result is some(kept) { kept.owner.value == owner }

  boards.first_where(kept => kept.is_for(owner))
}

// What hasn't been played has its starting board.
pub fn find_or_start<O: Owner>(boards: [Kept<O>], owner: O) -> Kept<O> {
  claim if find(boards, owner) is some(found) { result == found } else { result.changed_at == 0 }

  find(boards, owner) else Kept(owner, owner.start(), 0)
}

// No pair or challenge is lost, and each keeps the later of its two boards.
pub spec fn is_merge_of<O: Owner>(merged: [Kept<O>], own: [Kept<O>], theirs: [Kept<O>]) -> Bool {
  every owner: O {
    find(merged, owner) == match (find(own, owner), find(theirs, owner)) {
      (some(one), some(other)) => some(if other.outranks(one) { other } else { one })
      (one, none) => one
      (none, other) => other
    }
  }
}

pub fn merge<O: Owner>(edit own: List<Kept<O>>, theirs: [Kept<O>]) {
  claim is_merge_of(own, old own, theirs)

  (own_places, their_places) = (places(own), places(theirs))
  added = theirs.filter(other => not own_places.has(other.owner.value))
  own = own.map(one => {
    if their_places.get(one.owner.value) is some(at) and theirs[at].outranks(one) {
      theirs[at]
    } else {
      one
    }
  }) + added
}

// Where `find` finds each, so that a merge of long lists doesn't have to search them.
fn places<O: Owner>(boards: [Kept<O>]) -> Map<O, Int> {
  claim every owner: O {
    result.get(owner) == boards.find_where(kept => kept.is_for(owner))
  }

  var found = Map<O, Int>()
  for at, kept in boards {
    invariant every owner: O {
      found.get(owner) == boards[..at].find_where(it => it.is_for(owner))
    }

    _ = found.get_or_insert(kept.owner.value, at)
  }

  found
}
