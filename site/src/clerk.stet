// What one tab remembers in order to keep the ledger right. Storage has no lock, so another tab may
// overwrite this one's drop or its clearing, and either is then put back. A cleared drop never is.
import ./bolts { Challenge }
import ./cleared { first_three }
import ./drop { Drop }
import ./ledger { Ledger }

// One that this tab made, with the id of the clearing before it.
data Clearing { id: Text, earlier_id: Text?, drop_ids: Set<Text> }

pub type Clerk {
  // The latest clearing that this tab has heard of.
  pub readonly clearing_id: Text? = none,
  // How many of this tab's drops have been filed, and how many of those have been cleared.
  pub readonly filed_count: Size = 0,
  pub readonly cleared_count: Size = 0,
  own: Clearing? = none,
}
  claim @cleared_count <= @filed_count

pub fn Clerk.new() -> Clerk { Clerk {} }

pub fn Clerk.clear(edit self, edit ledger: Ledger, id: Str) {
  claim ledger.drops.is_empty() and @cleared_count == old @filed_count
  claim ledger.clearing_id == id and @clearing_id == id
  claim every challenge: Challenge {
    first_three(ledger.drops_in(challenge)) == first_three((old ledger).drops_in(challenge))
  }

  claim @own is some(clearing)
    and clearing.earlier_id == (old ledger).clearing_id
    and every drop in (old ledger).drops { clearing.drop_ids.has(drop.id) }

  (drop_ids, earlier_id) = (ledger.drop_ids(), copy ledger.clearing_id)
  ledger.clear(drop_ids, id)
  @own = Clearing { id, earlier_id, drop_ids }
  @clearing_id = id
  @cleared_count = @filed_count
}

// For when another tab has cleared the list by removing it, which leaves no id to go by.
pub fn Clerk.count_all_as_cleared(edit self) {
  @own = none
  @cleared_count = @filed_count
}

// Whether the ledger is from before this tab's own clearing.
fn Clerk.is_overwritten(self, ledger: Ledger) -> Bool {
  @own is some(clearing) and ledger.clearing_id == clearing.earlier_id
}

fn Clerk.is_news(self, ledger: Ledger) -> Bool {
  ledger.clearing_id is not none and ledger.clearing_id != @clearing_id
}

// Whether there's anything to file, now that another tab has saved.
pub fn Clerk.is_behind(self, ledger: Ledger, own_drops: [Drop]) -> Bool {
  // A tab never rests while a challenge has been given one of its cleared drops back.
  claim result or every drop in own_drops[..@cleared_count] { ledger.accounts_for(drop) }

  if @is_overwritten(ledger) or @is_news(ledger) { return true }
  if not ledger.uncounted(own_drops[..@cleared_count]).is_empty() { return true }
  latest = own_drops[@cleared_count..].last() else return false
  not ledger.drops.any(drop => drop.id == latest.id)
}

// Brings the ledger up to date with all of this tab's drops so far.
pub fn Clerk.file(edit self, edit ledger: Ledger, own_drops: [Drop]) {
  require @filed_count <= own_drops.size

  // Whatever was filed before another tab's clearing is cleared, and stays so.
  spec found = old ledger
  spec is_undone = old @own is some(clearing) and found.clearing_id == clearing.earlier_id
  spec is_cleared = not is_undone and found.clearing_id is some(id) and old @clearing_id != id
  claim @cleared_count == if is_cleared { old @filed_count } else { old @cleared_count }
  claim @filed_count == own_drops.size

  // No cleared drop is put back, and this tab's clearing is made again if it was overwritten.
  claim every drop in ledger.drops {
    own_drops[@cleared_count..].has(drop)
      or (found.drops.has(drop)
        and not (is_undone and old @own is some(clearing) and clearing.drop_ids.has(drop.id)))
  }

  // Otherwise no listed drop is lost, altered or renumbered.
  claim is_undone or every at, drop in found.drops { ledger.drops.get(at) == drop }

  // Every later one is listed, and none is added twice.
  claim every drop in own_drops[@cleared_count..] {
    1 <= ledger.times_listed(drop.id) <= max(1, found.times_listed(drop.id))
  }

  if @is_overwritten(ledger) {
    // This is only done once, since a page from before there was clearing would undo it without
    // end.
    if @own.take() is some(clearing) { ledger.clear(clearing.drop_ids, clearing.id) }
  } else if @is_news(ledger) {
    @own = none
    @clearing_id = ledger.clearing_id
    @cleared_count = @filed_count
  }

  ledger.count_cleared(own_drops[..@cleared_count])
  ledger.add_missing(own_drops[@cleared_count..])
  @filed_count = own_drops.size
}
