import ./helpers { challenge_of, stacked, zigzag }

const challenge = challenge_of("17-71_xxBxxxAxxxxxB")

// Three tabs, and the ledger that they share. Every drop is in the same challenge.
type Browser {
  saved: Ledger = Ledger(),
  clerks: List<Clerk> = List.filled(3, Clerk()),
  own_drops: List<List<Drop>> = List.filled(3, []),
}

type Tab = Int where 0 <= it <= 2
type Act = release | clear

// Returns what the tab would save, having read `ledger`.
fn Browser.act(edit self, tab: Tab, act: Act, id: Str, take ledger: Ledger) -> Ledger {
  match act {
    :release => {
      board = stacked(zigzag, "AAB")
      @own_drops[tab].push(Drop { id, board, won: 0, bolts: challenge.bolts })
      @clerks[tab].file(edit ledger, @own_drops[tab])
    }
    :clear => @clerks[tab].clear(edit ledger, id)
  }

  ledger
}

// Each tab hears of what's saved, starting from `first`, after which none has more to say.
fn Browser.settle(edit self, first: Tab) {
  for turn in 0..6 {
    tab = (first + turn) % 3
    if @clerks[tab].is_behind(@saved, @own_drops[tab]) {
      @clerks[tab].file(edit @saved, @own_drops[tab])
    }
  }

  for tab in 0..3 { expect not @clerks[tab].is_behind(@saved, @own_drops[tab]) }
}

fn ids(drops: [Drop]) -> List<Text> { drops.map(drop => drop.id) }

// A rival acts in the same instant in the next tab, and its save is the one that stays.
data Step { tab: Tab, act: Act, rival: Act?, first_to_hear: Tab }
type Steps = List<Step> where it.size <= 10

test "tabs list just what was released since the last clearing, even if two act at once" (
  steps: Steps,
) {
  var browser = Browser {}, due = List<Text>(), release_count = 0
  for at, step in steps {
    before = copy browser.saved
    (own, other) = ("own {at}", "other {at}")
    browser.saved = browser.act(step.tab, step.act, own, before)
    if step.rival is some(act) {
      browser.saved = browser.act((step.tab + 1) % 3, act, other, before)
    }

    browser.settle(step.first_to_hear)

    match (step.act, step.rival) {
      (:release, none) => due.push(own)
      (:release, some(:release)) => due += [other, own]
      (:clear, some(:release)) => due = [other]
      (:clear, none) | (_, some(:clear)) => due = []
    }

    expect ids(browser.saved.drops) == due
    release_count += Int(step.act is :release) + Int(step.rival is some(:release))
    counted = ids(browser.saved.drops_in(challenge))
    expect min(3, counted.size) == min(3, release_count) and Set.of(counted).size == counted.size
  }
}

data Unsaved { tab: Tab, is_other_challenge: Bool }
type UnsavedDrops = List<Unsaved> where it.size <= 8
type Winners = List<Tab> where it.size <= 6

test "every unsaved drop counts after a clearing, however the tabs' saves overwrite each other" (
  drops: UnsavedDrops,
  clearer: Tab,
  first_winner: Tab,
  winners: Winners,
) {
  challenges = [challenge, challenge_of("17-71_xxBxxxAxxxxxx")]
  var browser = Browser {}
  for at, drop in drops {
    bolts = challenges[Int(drop.is_other_challenge)].bolts
    browser.own_drops[drop.tab].push(Drop {
      id: "{at}",
      board: stacked(zigzag, "AAB"),
      won: 0,
      bolts,
    })

    var refused = Ledger()
    browser.clerks[drop.tab].file(edit refused, browser.own_drops[drop.tab])
  }

  browser.saved = browser.act(clearer, :clear, "clearing", browser.saved)

  // All three tabs read the same ledger, and the winner saves last. Each files after a clearing.
  for pass, winner in [first_winner] + winners {
    heard = copy browser.saved
    for turn in 1..=3 {
      tab = (winner + turn) % 3
      if browser.clerks[tab].is_behind(heard, browser.own_drops[tab]) or pass == 0 {
        browser.saved = heard
        browser.clerks[tab].file(edit browser.saved, browser.own_drops[tab])
      }
    }
  }

  browser.settle(0)
  expect browser.saved.drops.is_empty()
  for at, played in challenges {
    counted = ids(browser.saved.drops_in(played))
    expect counted.size == min(3, drops.count(drop => Int(drop.is_other_challenge) == at))
    expect Set.of(counted).size == counted.size
  }
}

test "a tab that hasn't heard of a clearing lists its new drop, and none of its old ones" {
  var browser = Browser {}
  browser.saved = browser.act(0, :release, "old", browser.saved)
  browser.saved = browser.act(1, :clear, "clearing", browser.saved)
  browser.saved = browser.act(0, :release, "new", browser.saved)
  expect ids(browser.saved.drops) == ["new"]
  expect ids(browser.saved.drops_in(challenge)) == ["old", "new"]
}

test "a tab doesn't fight for ever with one whose page is from before there was clearing" {
  var browser = Browser {}
  stubborn = browser.act(0, :release, "old", Ledger())
  _ = browser.act(1, :clear, "clearing", stubborn)
  browser.saved = stubborn
  browser.settle(1)
  expect browser.saved.drops.is_empty()
  expect not browser.clerks[1].is_behind(stubborn, [])
}
