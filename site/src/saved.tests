import random
import test_tabs { BrowserTab, css, role, wait }
import ./board { spell }
import ./helpers { numbered, zigzag }
import ./playing {
  board_shown, clear_list, release_and_skip, repeat, says_unsaved, starred, teeth_in,
}
import ./racing { Race }

with test_tabs

// With so few, two tabs are often on the same one.
table Place | label: Str  | link: Str {
  zigzag    | "Zigzag"    | "/?board=17-71_AAB_1"
  ripsaw    | "Ripsaw"    | "/?board=1338-7155_AAB_1"
  yours     | "Yours"     | "/?board=18-71_AAB_1"
  challenge | "Challenge" | "/?challenge=17-71_xxxxxxxxxxxxB"
}

type Deed = look | follow_link | restack | win_star | sketch

// What a player would expect to find, whichever tabs they played in.
data Due {
  boards: Map<Place, Text> = Map(),
  stars: Set<Place> = Set(),
  draft: Text? = none,
  stack_count: Int = 0,
}

// Returns false if this tab doesn't offer the place.
fn go_to(tab: BrowserTab, place: Place) -> Bool {
  if place == :challenge { tab.click(role(:tab, "Your challenges")) }
  target = match place {
    :challenge => "Reopen challenge 1"
    else => css("#pairs [role=tab]", showing: place.label)
  }

  if tab.count(target) == 0 { return false }
  tab.click(target)
  true
}

fn Due.play(edit self, tab: BrowserTab, place: Place, deed: Deed) {
  if deed == :follow_link or not go_to(tab, place) {
    tab.visit(place.link)
    _ = @boards.get_or_insert(place, board_shown(tab))
  }

  if deed == :restack {
    @stack_count += 1
    repeat(tab, spell(numbered(zigzag, @stack_count, 0).order[..6]))
    @boards[place] = board_shown(tab)
  } else if deed == :win_star and place != :challenge {
    if tab.is_enabled("Show the best") {
      tab.click("Show the best")
      @boards[place] = board_shown(tab)
    }

    release_and_skip(tab)
    @stars.add(place)
  } else if deed == :sketch {
    tab.click("Make a pair")
    tab.click(
      if tab.is_enabled("Add a peg to A") { "Add a peg to A" } else { "Remove a peg from A" }
    )
    @draft = teeth_in(tab, ".editor")
    tab.press("escape")
  }

  wait(10ms)
}

fn Due.expect_in(self, tab: BrowserTab) {
  expect starred(tab) == Place.all.filter(place => @stars.has(place)).map(place => "{place.label}")
  for place, board in @boards { expect go_to(tab, place) and board_shown(tab) == board }
  if @draft is some(draft) {
    tab.click("Make a pair")
    expect teeth_in(tab, ".editor") == draft
    tab.press("escape")
  }
}

// These are a few long runs, since a browser takes too long over Stet's usual hundreds.
test "whatever two tabs save in the same instant, every pair, star and latest stack is kept" {
  set_time_limit(300s)
  var luck = random.new(each(0..4)), race = Race("/", "/"), due = Due {}
  for _ in 0..5 {
    for tab in race.tabs {
      due.play(tab, Place.all[luck.below(4)], Deed.all[luck.below(5)])
    }

    race.settle(luck.below(2))
    visitor = race.next_visit()
    due.expect_in(visitor)
    visitor.close()
  }
}

test "whatever two tabs couldn't save, both have it after a clearing, and so has the next visit" {
  set_time_limit(300s)
  var luck = random.new(each(0..4)), race = Race("/", "/"), due = Due {}
  release_and_skip(race.tabs[0])
  for at, place in [Place.yours, Place.challenge] { due.play(race.tabs[at], place, :follow_link) }
  race.settle(0)

  // A tab that's given a link has to load it, which loses what it couldn't save.
  deeds = Deed.all.filter(deed => deed != :follow_link)
  for _ in 0..12 {
    tab = race.tabs[luck.below(2)]
    tab.set_storage_full(luck.chance(0.7))
    due.play(tab, Place.all[luck.below(4)], deeds[luck.below(deeds.size)])
    race.settle(0)
  }

  for tab in race.tabs { tab.set_storage_full(false) }
  clear_list(race.tabs[luck.below(2)])
  race.settle(luck.below(2))
  expect not race.tabs.any(says_unsaved)
  for tab in [race.next_visit()] + race.tabs {
    // A tab's board stays on show until it's left.
    tab.click("Misfits")
    due.expect_in(tab)
  }
}
