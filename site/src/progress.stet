// How a challenge stands. It's worked out from the ledger, which never loses a drop that counts, so
// there's no count of drops for anything to put back.
import ./board { Board }
import ./bolts { Challenge, drops_allowed, keeps_bolts }
import ./cleared { first_three }
import ./drop { Drop }
import ./ledger { Entry, Ledger }

pub type Outcome = won(drop_number: Int) | lost

// A challenge's drops in the order of their release, and the one that's still falling in this tab.
pub data Progress { challenge: Challenge, drops: List<Drop>, falling_id: Text? }

pub fn Progress.new(challenge: Challenge, ledger: Ledger, take falling_id: Text?) -> Progress {
  claim result.challenge == challenge and result.falling_id == falling_id
  claim result.drops == (ledger.cleared.drops + ledger.drops).filter(
    drop => drop.bolts == challenge.bolts and drop.board.pair == challenge.pair
  )

  Progress { challenge, drops: ledger.drops_in(challenge), falling_id }
}

// A drop is spent at its release.
pub fn Progress.drops_left(self) -> Int {
  claim result + min(@drops.size, 3) == 3

  max(0, drops_allowed - @drops.size)
}

spec fn Progress.has_landed(self, at: Int, as_winner: Bool) -> Bool {
  0 <= at < @drops.size and @drops[at].id != @falling_id and @drops[at].is_winner() == as_winner
}

// There's none until the drop that decides it has landed, and so have those before it.
pub fn Progress.outcome(self) -> Outcome? {
  claim (result == Outcome.lost) == every at in 0..3 { @has_landed(at, false) }
  claim every number: Int {
    (result == Outcome.won(number))
      == (1 <= number <= 3
        and @has_landed(number - 1, true)
        and every at in 0..number - 1 { @has_landed(at, false) })
  }

  for at in 0..drops_allowed {
    drop = try @drops.get(at)
    if drop.id == @falling_id { return none }
    if drop.is_winner() { return :won(at + 1) }
  }

  :lost
}

// Whatever is dropped later, and whichever of those is falling.
pub proof fn later_drops_undo_nothing(earlier: Progress, later: Progress) {
  require later.drops.size >= earlier.drops.size
  require every at, drop in earlier.drops {
    later.drops[at] == drop and (drop.id != later.falling_id or drop.id == earlier.falling_id)
  }

  claim later.drops_left() <= earlier.drops_left()
  claim earlier.outcome() is none or later.outcome() == earlier.outcome()
}

// So a clearing, which keeps these, changes no challenge.
pub proof fn only_the_first_three_count(earlier: Progress, later: Progress) {
  require first_three(later.drops) == first_three(earlier.drops)
  require later.falling_id == earlier.falling_id

  claim later.drops_left() == earlier.drops_left() and later.outcome() == earlier.outcome()
}

// The drops that counted and have landed, numbered within the challenge.
pub fn Progress.landed_drops(self) -> List<Entry> {
  claim every entry in result {
    entry.number <= 3
      and @drops.get(entry.number - 1) == entry.drop
      and entry.drop.id != @falling_id
  }

  counted = if @outcome() is some(:won(number)) { number } else { min(@drops.size, drops_allowed) }
  numbered = List.filled_by(counted, at => Entry { number: at + 1, drop: @drops[at] })
  numbered.filter(entry => entry.drop.id != @falling_id)
}

// Whether this board's forecast has to be kept from the player.
pub fn Progress.hides(self, board: Board) -> Bool {
  spec is_set_up = board.pair == @challenge.pair and keeps_bolts(board.order, @challenge.bolts)
  spec is_seen = any drop in @drops { drop.board == board and drop.id != @falling_id }
  claim result == (is_set_up and @outcome() is none and not is_seen)

  // Nothing can be learned for free, or by a drop that hasn't landed.
  claim if is_set_up and every drop in @drops { drop.id == @falling_id } { result }

  if board.pair != @challenge.pair or not keeps_bolts(board.order, copy @challenge.bolts) {
    return false
  }

  if @drops.any(drop => drop.board == board and drop.id != @falling_id) { return false }
  @outcome() is none
}

pub fn Progress.in_words(self) -> Text {
  match @outcome() {
    none => "{@drops_left().with_noun("drop", "drops")} left"
    some(:won(number)) => "won in {number}"
    some(:lost) => "lost"
  }
}
