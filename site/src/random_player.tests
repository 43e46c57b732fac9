// A player who stacks, links, reloads and makes pairs at random, beside a model of what they should
// find.
import random
import test_tabs { BrowserTab, css, open_tab }
import ./board { Board }
import ./helpers { stacked, zigzag }
import ./link
import ./panel { Kind, Pair }
import ./playing { board_shown, repeat, teeth_in }

with test_tabs

type Step =
  | choose
  | stack
  | swap_top
  | aim
  | reload
  | come_back
  | follow_link
  | make
  | sketch
  | cancel

// With so few pairs, random steps often come back to one.
const pairs = [zigzag, Pair([1, 3, 3, 8], [7, 1, 5, 5]), Pair([1, 8], [7, 1]), Pair([1, 6], [5, 1])]
const names = ["Zigzag", "Ripsaw", "Yours", "Yours"]

fn pick(tab: BrowserTab, at: Int) {
  tab.click(names[at])
  if tab.is_visible("Your pairs") { tab.type("Your pairs", pairs[at].spelling()) }
}

fn cut(tab: BrowserTab, pair: Pair) {
  for kind in Kind.all {
    (tooth, pegs) = (pair.panel(kind).tooth, css(".editor.kind-{kind.name} .peg"))
    while tab.count(pegs) > tooth.size { tab.click("Remove a peg from {kind.letter}") }
    while tab.count(pegs) < tooth.size { tab.click("Add a peg to {kind.letter}") }
    for at, odds in tooth { tab.type("{kind.letter}, peg {at + 1}", "{odds}") }
  }
}

// The boards that a pair has had since the page was loaded, and which of them it's on.
data Past { boards: List<Board>, at: Int = 0 }

fn Past.add(edit self, board: Board) {
  if board == @boards[@at] { return }
  @boards = @boards[..@at + 1] + [board]
  @at += 1
}

// What the page should have.
data Player {
  shown: Board,
  kept: Map<Pair, Board>,
  pasts: Map<Pair, Past>,
  worked_on: Set<Pair> = Set(),
  draft: Pair? = none,
}

fn Player.new() -> Player {
  start = stacked(zigzag, "A")
  Player {
    shown: start,
    kept: Map.of([start], board => (board.pair, board)),
    pasts: Map.of([start], board => (board.pair, Past { boards: [board] })),
  }
}

fn Player.turn_to(edit self, pair: Pair) {
  if @shown.pair != pair { @shown = copy @kept.get_or_insert(pair, stacked(pair, "A")) }
}

fn Player.change_to(edit self, board: Board) {
  if board == @shown { return }
  @shown = board
  @kept[board.pair] = board
  @worked_on.add(board.pair)
}

fn Player.open_workshop(self, tab: BrowserTab) {
  tab.click("Make a pair")
  expect teeth_in(tab, ".editor") == (@draft else @shown.pair).spelling()
}

// A step that needs a pair takes the one at `at`. Returns whether it loaded the page again.
fn Player.take_step(
  edit self,
  tab: BrowserTab,
  step: Step,
  at: Int,
  edit luck: random.Rng,
) -> Bool {
  var is_loaded = step is :reload | :come_back | :follow_link
  var board = copy @shown
  match step {
    :choose => if names[at] != "Yours" or @kept.has(pairs[at]) {
      pick(tab, at)
      @turn_to(pairs[at])
    }
    :sketch => {
      @open_workshop(tab)
      sketch = Pair([9, 2, 4], pairs[at].b.tooth)
      cut(tab, sketch)
      @draft = sketch
      is_loaded = not luck.chance(0.5)
      if is_loaded { tab.reload() } else { tab.press("escape") }
    }
    :cancel => {
      @open_workshop(tab)
      tab.click("Cancel")
      @draft = none
    }
    :make => {
      @open_workshop(tab)
      cut(tab, pairs[at])
      tab.click("Play this pair")
      @draft = none
      @turn_to(pairs[at])
    }
    :stack => {
      pattern = ["A", "BBA"][luck.below(2)]
      repeat(tab, pattern)
      @change_to(stacked(board.pair, pattern, aim: board.aim))
    }
    :swap_top => {
      tab.click("Swap panel 1, now {board.order[0].letter}")
      board.order[0] = board.order[0].other()
      @change_to(board)
    }
    :aim => {
      board.aim = if board.aim == 0 { -2 } else { 0 }
      tab.type("Chute", "{board.aim}")
      @change_to(board)
    }
    :reload => tab.reload()
    :come_back => {
      tab.visit("/")
      @shown = copy @kept[zigzag]
    }
    :follow_link => @follow_link(tab, stacked(pairs[at], "ABB", aim: 1))
  }

  is_loaded
}

fn Player.follow_link(edit self, tab: BrowserTab, board: Board) {
  tab.visit("/?board={link.write(board)}")
  @shown = board

  // Someone else's stack doesn't take the place of the player's own.
  if not @worked_on.has(board.pair) { @kept[board.pair] = board }
}

// Works out what a step has done to Undo and Redo.
fn Player.note_step(edit self, before: Player, is_loaded: Bool) {
  if is_loaded { @pasts.clear() }
  own = before.kept.get(@shown.pair) else stacked(@shown.pair, "A")
  edit past = @pasts.get_or_insert(@shown.pair, Past { boards: [own] })
  if is_loaded or @shown.pair == before.shown.pair {
    past.add(@shown)
  } else if past.boards[past.at] != @shown {
    // The pair was left on a link's board, and has come back on the player's own.
    past.at -= 1
  }
}

// Checks whether each is enabled, and sometimes presses it.
fn Player.try_undo_and_redo(edit self, tab: BrowserTab, edit whim: random.Rng) {
  for (label, by) in [("Undo", -1), ("Redo", 1)] {
    edit past = @pasts[@shown.pair]
    next = copy past.boards.get(past.at + by)
    expect tab.is_disabled(label) == (next is none)
    if next is some(board) and whim.chance(0.4) {
      tab.click(label)
      past.at += by
      @change_to(board)
      expect board_shown(tab) == link.write(board)
    }
  }
}

fn Player.expect_every_board_kept(self, tab: BrowserTab) {
  tab.visit("/")
  for at, pair in pairs {
    board = @kept.get(pair) else continue
    pick(tab, at)
    expect board_shown(tab) == link.write(board)
  }
}

// These are a few long runs, since a browser takes too long over Stet's usual hundreds.
test "whatever the player does, their work is found as they left it" {
  set_time_limit(300s)
  seed = each(0..4)
  var luck = random.new(seed), whim = random.new(seed + 4), player = Player()
  tab = open_tab("/")
  for _ in 0..40 {
    at = luck.below(pairs.size)
    step = Step.all[luck.below(Step.all.size)]
    before = copy player
    is_loaded = player.take_step(tab, step, at, edit luck)
    expect board_shown(tab) == link.write(player.shown)
    player.note_step(before, is_loaded)
    player.try_undo_and_redo(tab, edit whim)
  }

  player.expect_every_board_kept(tab)
}
