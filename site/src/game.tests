import random
import test_tabs { BrowserTab, css, open_tab }
import ./board { Board }
import ./helpers { stacked, zigzag }
import ./link
import ./playing { board_shown, chance_shown, drag_panel, release_and_skip, repeat, teeth_in }

with test_tabs

type Step =
  | choose
  | stack
  | swap_top
  | aim
  | reload
  | come_back
  | follow_link
  | make
  | sketch
  | cancel

// With so few pairs, random steps often come back to one.
const pairs = [zigzag, Pair([1, 3, 3, 8], [7, 1, 5, 5]), Pair([1, 8], [7, 1]), Pair([1, 6], [5, 1])]
const names = ["Zigzag", "Ripsaw", "Yours", "Yours"]

fn pick(tab: BrowserTab, at: Int) {
  tab.click(names[at])
  if tab.is_visible("Your pairs") { tab.type("Your pairs", pairs[at].spelling()) }
}

fn open_workshop(tab: BrowserTab, expected: Pair) {
  tab.click("Make a pair")
  expect teeth_in(tab, ".editor") == expected.spelling()
}

fn cut(tab: BrowserTab, pair: Pair) {
  for kind in Kind.all {
    (tooth, pegs) = (pair.panel(kind).tooth, css(".editor.kind-{kind.name} .peg"))
    while tab.count(pegs) > tooth.size { tab.click("Remove a peg from {kind.letter}") }
    while tab.count(pegs) < tooth.size { tab.click("Add a peg to {kind.letter}") }
    for at, odds in tooth { tab.type("{kind.letter}, peg {at + 1}", "{odds}") }
  }
}

// The boards that a pair has had since the page was loaded, and which of them it's on.
data Past { boards: List<Board>, at: Int = 0 }

fn Past.add(edit self, board: Board) {
  if board == @boards[@at] { return }
  @boards = @boards[..@at + 1] + [board]
  @at += 1
}

// These are a few long runs, since a browser takes too long over Stet's usual hundreds.
test "whatever the player does, their work is found as they left it" {
  set_time_limit(300s)
  seed = each(0..4)
  var luck = random.new(seed), whim = random.new(seed + 4)
  tab = open_tab("/")
  var shown = stacked(zigzag, "A"), left = Map.of([zigzag], pair => (pair, stacked(pair, "A")))
  var draft: Pair? = none, pasts = Map.of([shown], board => (board.pair, Past { boards: [board] }))
  var worked_on = Set<Pair>()
  for _ in 0..40 {
    at = luck.below(pairs.size)
    untouched = stacked(pairs[at], "A")
    (before, owned) = (copy shown, copy left)
    step = Step.all[luck.below(Step.all.size)]
    var is_loaded = step is :reload | :come_back | :follow_link
    match step {
      :choose => if names[at] != "Yours" or left.has(pairs[at]) {
        pick(tab, at)
        if shown.pair != pairs[at] { shown = copy left.get_or_insert(pairs[at], untouched) }
      }
      :sketch => {
        open_workshop(tab, draft else shown.pair)
        sketch = Pair([9, 2, 4], pairs[at].b.tooth)
        cut(tab, sketch)
        draft = sketch
        is_loaded = not luck.chance(0.5)
        if is_loaded { tab.reload() } else { tab.press("escape") }
      }
      :cancel => {
        open_workshop(tab, draft else shown.pair)
        tab.click("Cancel")
        draft = none
      }
      :make => {
        open_workshop(tab, draft else shown.pair)
        cut(tab, pairs[at])
        tab.click("Play this pair")
        draft = none
        if shown.pair != pairs[at] { shown = copy left.get_or_insert(pairs[at], untouched) }
      }
      :stack => {
        pattern = ["A", "BBA"][luck.below(2)]
        repeat(tab, pattern)
        shown = stacked(shown.pair, pattern, aim: shown.aim)
      }
      :swap_top => {
        tab.click("Swap panel 1, now {shown.order[0].letter}")
        shown.order[0] = shown.order[0].other()
      }
      :aim => {
        shown.aim = if shown.aim == 0 { -2 } else { 0 }
        tab.type("Chute", "{shown.aim}")
      }
      :reload => tab.reload()
      :come_back => {
        tab.visit("/")
        shown = copy left[zigzag]
      }
      :follow_link => {
        shown = stacked(pairs[at], "ABB", aim: 1)
        tab.visit("/?board={link.write(shown)}")

        // Someone else's stack doesn't take the place of the player's own.
        if not worked_on.has(shown.pair) { left[shown.pair] = shown }
      }
    }

    if step is :stack | :swap_top | :aim and shown != before {
      left[shown.pair] = shown
      worked_on.add(shown.pair)
    }

    expect board_shown(tab) == link.write(shown)

    if is_loaded { pasts.clear() }
    own = owned.get(shown.pair) else stacked(shown.pair, "A")
    edit past = pasts.get_or_insert(shown.pair, Past { boards: [own] })
    if is_loaded or shown.pair == before.pair {
      past.add(shown)
    } else if past.boards[past.at] != shown {
      // The pair was left on a link's board, and has come back on the player's own.
      past.at -= 1
    }

    for (label, by) in [("Undo", -1), ("Redo", 1)] {
      next = past.boards.get(past.at + by)
      expect tab.is_disabled(label) == (next is none)
      if next is some(board) and whim.chance(0.4) {
        tab.click(label)
        shown = board
        left[shown.pair] = shown
        worked_on.add(shown.pair)
        past.at += by
        expect board_shown(tab) == link.write(shown)
      }
    }
  }

  tab.visit("/")
  for at, pair in pairs {
    kept = left.get(pair) else continue
    pick(tab, at)
    expect board_shown(tab) == link.write(kept)
  }
}

// Every way of changing the stack or the chute.
type Control =
  | all_a
  | all_b
  | dice
  | pattern
  | panel_tab
  | pegs
  | drag
  | aim_left
  | aim_right
  | chute
  | hint_to_aim
  | hint_to_swap
  | best
  | restack
  | undo
  | redo

// Sets Ripsaw up so that the control has something to change.
fn ready_for(control: Control) -> BrowserTab {
  tab = open_tab("/")
  tab.click("Ripsaw")
  if control == :restack { release_and_skip(tab) }
  repeat(tab, if control == :hint_to_aim { "AB" } else { "ABB" })
  if control != :hint_to_aim { tab.click("Aim left") }
  if control == :redo { tab.click("Undo") }
  tab
}

fn use(tab: BrowserTab, control: Control) {
  match control {
    :all_a => tab.click("All A")
    :all_b => tab.click("All B")
    :dice => tab.click("Stack at random")
    :pattern => repeat(tab, "BBA")
    :panel_tab => tab.click("Swap panel 1, now A")
    :pegs => tab.click(css("canvas"))
    :drag => drag_panel(tab, 1, 3)
    :aim_left => tab.click("Aim left")
    :aim_right => tab.click("Aim right")
    :chute => tab.type("Chute", "2")
    :hint_to_aim | :hint_to_swap => tab.click("Take a hint")
    :best => tab.click("Show the best")
    :restack => {
      tab.click("Your drops")
      tab.click("Restack drop 1")
    }
    :undo => tab.click("Undo")
    :redo => tab.click("Redo")
  }
}

// A reload would prove nothing here, since the address brings back a board that wasn't saved.
fn expect_ripsaw_kept(tab: BrowserTab, board: Str) {
  tab.click("Zigzag")
  tab.click("Ripsaw")
  expect board_shown(tab) == board
  tab.visit("/")
  tab.click("Ripsaw")
  expect board_shown(tab) == board
}

test "a board is saved, whichever control changed it" {
  set_time_limit(180s)
  control = each(Control.all)
  tab = ready_for(control)
  before = board_shown(tab)
  use(tab, control)
  after = board_shown(tab)
  expect after != before
  expect_ripsaw_kept(tab, after)
}

test "a change is one step, whichever control made it" {
  set_time_limit(180s)
  control = each(Control.all.filter(it => it != :undo))
  tab = ready_for(control)
  before = board_shown(tab)
  use(tab, control)
  after = board_shown(tab)
  expect tab.is_disabled("Redo")
  tab.click("Undo")
  expect board_shown(tab) == before and tab.address().ends_with("?board={before}")
  tab.click("Redo")
  expect board_shown(tab) == after and tab.address().ends_with("?board={after}")
}

test "the best stack is still there after a look at another pair, and on the next visit" {
  tab = open_tab("/")
  tab.click("Ripsaw")
  tab.click("Show the best")
  expect_ripsaw_kept(tab, "1338-7155_ABABABABABABA_-1")
  expect chance_shown(tab) == "82.6%"
}
