// What a saved value needs if two tabs are to share it.

// Two tabs' values can be made into one, which has the later of whatever they both have.
pub trait Merged { merge(edit self, other: Self) uses nothing }

// When a change was made, in milliseconds. What the player hasn't changed has 0, and so has what
// was saved before there were stamps.
pub type Stamp = Int

// A change counts as later than the one that it replaces, even if the clock has been put back.
pub fn stamp_after(replaced: Stamp, now: Stamp) -> Stamp {
  claim result > replaced and result >= now
  claim now <= replaced or result == now

  max(now, replaced + 1)
}
