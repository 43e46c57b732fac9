// The pairs that the player has beaten, which the browser remembers.
import json { Json }
import storage
import ./panel { Pair }
import ./round { Round }

data Prizes { beaten: List<Text> = [] }
Prizes is Json

live saved = storage.slot("peg-boards.prizes", Prizes {})

pub fn has_beaten(pair: Pair) -> Bool { @saved.value.beaten.has(pair.spelling()) }

pub fn award(round: Round) {
  proved require round.earns_star()

  spelling = round.board.pair.spelling()
  @saved.change(it => if not it.beaten.has(spelling) { it.beaten.push(spelling) })
}

pub fn save_again() {
  if @saved.has_failed {
    @saved.change(_ => {})
  }
}
