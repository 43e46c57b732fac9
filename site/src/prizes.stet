// The pairs that the player has beaten, which the browser remembers.
import storage
import ./panel { Pair }

live beaten = storage.slot("peg-boards.beaten", List<Text>())

pub fn has_beaten(pair: Pair) -> Bool { @beaten.value.has(pair.spelling()) }

pub fn award(pair: Pair) {
  spelling = pair.spelling()
  @beaten.change(it => if not it.has(spelling) { it.push(spelling) })
}
