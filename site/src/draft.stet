// The pair that's being cut in the workshop. It's kept until it's played or canceled, however else
// the workshop is left.
import json { Json }
import ./merging { Merged, Stamp, stamp_after }
import ./panel { Pair }

pub type Draft { pub readonly pair: Pair? = none, changed_at: Stamp = 0 }
pub Draft is Json { pair as "draft" }

pub fn Draft.new() -> Draft { Draft {} }

pub fn Draft.keep(edit self, pair: Pair?, now: Stamp) {
  self = Draft { pair, changed_at: stamp_after(@changed_at, now) }
}

pub Draft is Merged {
  fn merge(edit self, other: Draft) {
    if other.changed_at > @changed_at { self = other }
  }
}
