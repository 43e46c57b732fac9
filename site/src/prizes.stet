// The pairs that the player has beaten, which each have a star.
import json { Json }
import ./drop { Drop }
import ./merging { Merged }
import ./panel { Pair }

pub type Prizes { beaten: List<Text> = [] }
pub Prizes is Json

pub fn Prizes.new() -> Prizes { Prizes {} }

pub fn Prizes.has_beaten(self, pair: Pair) -> Bool { @beaten.has(pair.spelling()) }

pub fn Prizes.award(edit self, drop: Drop) {
  proved require drop.earns_star()

  @beaten.push_unique(drop.board.pair.spelling())
}

pub Prizes is Merged {
  fn merge(edit self, other: Prizes) {
    claim every pair: Text {
      @beaten.has(pair) == (old @beaten.has(pair) or other.beaten.has(pair))
    }

    @beaten += other.beaten.filter(pair => not @beaten.has(pair))
  }
}
