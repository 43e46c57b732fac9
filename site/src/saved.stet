// All that the browser keeps, apart from the drops, which are in drop_list.stet.
//
// To keep something else, make its type `Merged`, and give it a key, a slot and a `merged_slot`
// here. That does the rest. The slot has to be made here, since Stet only checks that old data
// still opens if its key is a constant.
import storage
import ./attempts { Attempts }
import ./board { Board }
import ./bolts { Bolts, Challenge }
import ./draft { Draft }
import ./drop { Drop }
import ./merged_slot { merged_slot }
import ./panel { Pair }
import ./prizes { Prizes }
import ./stacks { Stacks }

const stacks_key = "peg-boards.stacks"
live stacks_slot = storage.slot(stacks_key, Stacks())
live stacks = merged_slot(@stacks_slot, stacks_key)

const attempts_key = "peg-boards.challenges"
live attempts_slot = storage.slot(attempts_key, Attempts())
live attempts = merged_slot(@attempts_slot, attempts_key)

const prizes_key = "peg-boards.prizes"
live prizes_slot = storage.slot(prizes_key, Prizes())
live prizes = merged_slot(@prizes_slot, prizes_key)

const draft_key = "peg-boards.bench"
live draft_slot = storage.slot(draft_key, Draft())
live draft = merged_slot(@draft_slot, draft_key)

// The one that was played last comes first.
pub fn pairs() -> List<Pair> { @stacks.value.pairs() }

// These are in the order that they were first opened.
pub live challenges = @attempts.value.challenges()

pub live draft_pair = @draft.value.pair

// How the player left a pair, or a challenge if there are bolts. Only this and `keep_change` choose
// between the two, which are saved under different keys.
pub fn board_for(pair: Pair, bolts: Bolts?) -> Board {
  match bolts {
    none => @stacks.value.of(pair).board()
    some(bolted) => @attempts.value.of(Challenge { pair, bolts: bolted }).board()
  }
}

// The board on show may be a link's, so it only becomes the player's own when they change it.
pub fn keep_change(before: Board, after: Board, bolts: Bolts?) {
  proved require after != before

  now = Clock.now().ms()
  match bolts {
    none => @stacks.change(it => it.keep(after, now))
    some(bolted) =>
      @attempts.change(it => it.keep(Challenge { pair: after.pair, bolts: bolted }, after, now))
  }
}

pub fn keep_linked(board: Board) { @stacks.change(it => it.keep_linked(board)) }

pub fn keep_chosen(pair: Pair) { @stacks.change(it => it.keep_chosen(pair)) }

pub fn keep_opened(challenge: Challenge) { @attempts.change(it => it.keep_opened(challenge)) }

pub fn has_beaten(pair: Pair) -> Bool { @prizes.value.has_beaten(pair) }

pub fn award(drop: Drop) {
  proved require drop.earns_star()

  @prizes.change(it => it.award(drop))
}

pub fn keep_draft(pair: Pair?) {
  now = Clock.now().ms()
  @draft.change(it => it.keep(pair, now))
}
