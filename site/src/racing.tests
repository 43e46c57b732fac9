// Two tabs that only hear of each other's saves when a test says so. A browser has no lock on its
// storage, and a busy tab goes on reading what was there before, so real tabs do the same.
import test_tabs { BrowserTab, open_blank_tab, open_tab }

pub data Race { tabs: List<BrowserTab>, agreed: Map<Text, Text> = Map() }

pub fn Race.new(first: Str, second: Str) -> Race {
  Race { tabs: [open_tab(first, browser: "first"), open_tab(second, browser: "second")] }
}

// Each tab hears what the other has saved. Where both have saved under one key, `winner`'s stays.
// Returns false if there was nothing to hear.
pub fn Race.exchange(edit self, winner: Int) -> ignorable Bool {
  var saves = Map<Text, (Int, Text)>()
  for at in [1 - winner, winner] {
    for key in @tabs[at].stored_keys(:local).filter(key => key.starts_with("peg-boards")) {
      text = @tabs[at].stored(:local, key) else panic("{key} has gone")
      if text != @agreed.get(key) { saves[key] = (at, text) }
    }
  }

  for key, (at, text) in saves {
    @agreed[key] = text
    @tabs[1 - at].store(:local, key, text)
  }

  saves.size > 0
}

pub fn Race.settle(edit self, winner: Int) {
  for _ in 0..6 {
    if not @exchange(winner) { return }
  }

  panic("the tabs go on overwriting each other")
}

// A tab that has only what's saved to go by.
pub fn Race.next_visit(self) -> BrowserTab {
  tab = open_blank_tab(browser: "next")
  for key, text in @agreed { tab.store(:local, key, text) }
  tab.visit("/")
  tab
}
