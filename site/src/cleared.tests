import ./helpers { challenge_of, stacked }
import ./ledger { Ledger }
import ./old_saves { list_of }
import ./progress { Progress }

// The last has the first one's bolts, on another pair.
const challenges =
  ["17-71_xxBxxxAxxxxxB", "17-71_xxBxxxAxxxxxx", "18-71_xxBxxxAxxxxxB"].map(challenge_of)

type Place = Int where 0 <= it <= 3
type Step = release(place: Place, is_winner: Bool) | clear
type Steps = List<Step> where it.size <= 24

// The fourth place is ordinary play.
fn drop_in(place: Place, is_winner: Bool, take id: Text) -> Drop {
  challenge = challenges[place % 3]
  Drop {
    id,
    board: stacked(challenge.pair, "BABABAAABABAB"),
    won: if is_winner { 440 } else { 250 },
    bolts: if place == 3 { none } else { challenge.bolts },
  }
}

test "each challenge stands as if the list had never been cleared" (steps: Steps) {
  var ledger = Ledger(), uncleared = Ledger(), listed = List<Drop>()
  for at, step in steps {
    match step {
      :release(place, is_winner) => {
        listed.push(drop_in(place, is_winner, "{at}"))
        ledger.add_missing(listed)
        uncleared.add_missing(listed)
      }
      :clear => {
        listed.clear()
        ledger.clear(ledger.drop_ids(), "{at}")
      }
    }

    expect ledger.drops == listed and ledger.cleared.drops.size <= 9
    for challenge in challenges {
      (got, due) = (Progress(challenge, ledger, "2"), Progress(challenge, uncleared, "2"))
      expect got.in_words() == due.in_words() and got.landed_drops() == due.landed_drops()
    }
  }
}

test "a cleared drop that still counts is read back as it was" (drop: Drop) {
  var ledger = Ledger()
  ledger.add_missing([drop])
  ledger.clear(ledger.drop_ids(), "first")
  expect ledger.cleared.drops == if drop.bolts is none { [] } else { [drop] }
  expect json.decode<Ledger>(json.encode(ledger)) == ledger
}

test "clearing shortens even a list of one drop, that has never been cleared" {
  drop = drop_in(each(0, 3), true, "")
  text = list_of([json.encode(drop)])
  var ledger = json.decode<Ledger>(text)
  ledger.clear(ledger.drop_ids(), "c".repeat(36))
  expect json.encode(ledger).size < text.size
}
