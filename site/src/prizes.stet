// The pairs that the player has beaten, which the browser remembers.
import json { Json }
import storage
import ./drop { Drop }
import ./panel { Pair }
import ./saving { Merged, merging }

data Prizes { beaten: List<Text> = [] }
Prizes is Json

Prizes is Merged {
  fn merge(edit self, other: Prizes) {
    claim every pair: Text {
      @beaten.has(pair) == (old @beaten.has(pair) or other.beaten.has(pair))
    }

    @beaten += other.beaten.filter(pair => not @beaten.has(pair))
  }
}

const key = "peg-boards.prizes"

live slot = storage.slot(key, Prizes {})
live saved = merging(@slot, key)

pub fn has_beaten(pair: Pair) -> Bool { @saved.value.beaten.has(pair.spelling()) }

pub fn award(drop: Drop) {
  proved require drop.earns_star()

  spelling = drop.board.pair.spelling()
  @saved.change(it => if not it.beaten.has(spelling) { it.beaten.push(spelling) })
}

pub fn save_again() { @saved.put_back() }
