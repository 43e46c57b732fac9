// Clearing "Your drops" to make room in storage, and saving what had none.
import test_tabs { BrowserTab, css, open_blank_tab, open_tab, wait }
import ./old_saves { losing_drops }
import ./playing {
  ask_to_clear, board_shown, bolted_zigzag, challenges_listed, clear_list, drop_on_all_a,
  drops_listed, next_visit, release_and_skip, repeat, says_unsaved, standing, starred, teeth_in,
}
import ./racing { Race }

with test_tabs

const key = "peg-boards.drops"

fn saved_size(tab: BrowserTab) -> Int {
  names = tab.stored_keys(:local).filter(name => name.starts_with("peg-boards"))
  names.sum(name => name.size + (tab.stored(:local, name)?.size else 0))
}

// Stores 10,000 drops, and then filler until the browser itself refuses any more.
fn fill_storage() {
  tab = open_blank_tab()
  tab.store(:local, key, losing_drops(10_000))
  used = tab.stored_keys(:local).sum(name => name.size + (tab.stored(:local, name)?.size else 0))
  tab.store(:local, "filler", "x".repeat(5 * 1024 * 1024 - used - "filler".size))
  tab.close()
}

test "10,000 drops are cleared from a full browser, which has room again" {
  set_time_limit(180s)
  tab = open_blank_tab()
  tab.store(:local, key, losing_drops(10_000))
  tab.visit("/")
  tab.set_storage_full(true)
  expect ask_to_clear(tab) == "Clear all 10,000 drops?"
  tab.click("Clear")
  expect drops_listed(tab).is_empty() and saved_size(tab) < 5000

  // The test's browser doesn't notice for itself that there's room.
  tab.set_storage_full(false)
  line = drop_on_all_a(tab)
  expect not says_unsaved(tab)
  tab.reload()
  expect drops_listed(tab) == ["1 {line}"]
}

test "every page is cleared from the last one, and so is a list that was set aside" {
  tab = open_blank_tab()
  for name in [key, "{key}.unread", "{key}.replaced"] { tab.store(:local, name, losing_drops(60)) }
  tab.visit("/")
  tab.click("Your drops")
  while tab.is_enabled("Next page") { tab.click("Next page") }
  expect ask_to_clear(tab) == "Clear all 60 drops?"
  tab.click("Clear")
  expect drops_listed(tab).is_empty() and saved_size(tab) < 200
  line = drop_on_all_a(tab)
  expect drops_listed(tab) == ["1 {line}"]
}

test "if nothing can be written, the list is cleared for the visit, and a challenge still stands" {
  tab = open_tab(bolted_zigzag)
  release_and_skip(tab)
  tab.set_storage_full(true)
  release_and_skip(tab)
  clear_list(tab)
  expect drops_listed(tab).is_empty() and standing(tab) == "1 drop left" and says_unsaved(tab)
  release_and_skip(tab)
  expect drops_listed(tab).map(line => line[..11]) == ["1 Challenge"]
  expect standing(tab) == "Challenge lost."
  tab.reload()
  expect standing(tab) == "2 drops left"
}

test "a star, a stack, a challenge and a draft that had no room are saved by a clearing" {
  set_time_limit(60s)
  tabs = [open_tab("/"), open_tab("/")]
  tab = tabs[0]
  release_and_skip(tab)
  tab.set_storage_full(true)
  repeat(tab, "BA")
  release_and_skip(tab)
  tab.click("New challenge")
  tab.click("Zigzag beaten")
  tab.click("Make a pair")
  tab.type(css(".editor.kind-a .sliders > div:first-child input"), "2")
  tab.press("escape")
  tab.set_storage_full(false)
  expect says_unsaved(tab)
  clear_list(tabs[each(0, 1)])
  expect not says_unsaved(tab)
  tab.visit("/")
  expect starred(tab) == ["Zigzag"] and board_shown(tab) == "17-71_BABABABABABAB_0"
  expect challenges_listed(tab).size == 1
  tab.click("Make a pair")
  expect teeth_in(tab, ".editor") == "27-71"
}

test "a tab that couldn't save can clear, and hears another that does" {
  set_time_limit(60s)
  tabs = [open_tab("/"), open_tab("/")]
  release_and_skip(tabs[0])
  tabs[0].set_storage_full(true)
  release_and_skip(tabs[0])
  tabs[0].set_storage_full(false)
  release_and_skip(tabs[1])
  tabs[0].set_storage_full(each(false, true))
  clear_list(tabs[each(0, 1)])
  for tab in tabs { expect drops_listed(tab).is_empty() }
  tabs[0].set_storage_full(false)
  (first, second) = (drop_on_all_a(tabs[0]), drop_on_all_a(tabs[1]))
  for tab in tabs {
    expect drops_listed(tab) == ["2 {second}", "1 {first}"] and not says_unsaved(tab)
    tab.reload()
    expect drops_listed(tab) == ["2 {second}", "1 {first}"]
  }
}

test "a challenge's drop that couldn't be saved still counts once it's cleared" {
  tabs = [open_tab(bolted_zigzag), open_tab(bolted_zigzag)]
  release_and_skip(tabs[0])
  tabs[0].set_storage_full(true)
  release_and_skip(tabs[0])
  tabs[0].set_storage_full(false)
  clear_list(tabs[each(0, 1)])
  for tab in tabs {
    tab.reload()
    expect standing(tab) == "1 drop left" and drops_listed(tab).is_empty()
  }
}

test "two tabs' unsaved stars and stacks are all saved by a clearing" {
  set_time_limit(180s)
  fill_storage()
  tabs = [open_tab("/"), open_tab("/")]
  tabs[1].click("Ripsaw")
  tabs[1].click("Show the best")
  release_and_skip(tabs[1])
  repeat(tabs[0], "BA")
  release_and_skip(tabs[0])
  expect tabs.all(says_unsaved)
  clear_list(tabs[each(0, 1)])
  for tab in tabs {
    expect starred(tab) == ["Zigzag", "Ripsaw"] and not says_unsaved(tab)
  }

  next = next_visit(tabs)
  expect starred(next) == ["Zigzag", "Ripsaw"] and board_shown(next) == "17-71_BABABABABABAB_0"
  next.click("Ripsaw beaten")
  expect board_shown(next) == "1338-7155_ABABABABABABA_-1"
}

test "a clearing saves a tab's stacks, though another tab has saved one meanwhile" {
  set_time_limit(180s)
  earlier = open_tab("/")
  earlier.click("All B")
  earlier.close()
  fill_storage()
  (first, second) = (open_tab("/"), open_tab("/"))
  first.click("Ripsaw")
  first.click("All B")
  second.click("All A")
  expect says_unsaved(first) and not says_unsaved(second)
  clear_list(second)
  expect not says_unsaved(first) and not says_unsaved(second)
  first.click("Misfits")
  repeat(first, "BBA")
  next = next_visit([first, second])
  expect board_shown(next) == "17-71_AAAAAAAAAAAAA_0"
  next.click("Ripsaw")
  expect board_shown(next) == "1338-7155_BBBBBBBBBBBBB_0"
  next.click("Misfits")
  expect board_shown(next) == "1557-55417_BBABBABBABBAB_0"
}

test "two challenges with unsaved drops both stand through a clearing" {
  set_time_limit(180s)
  fill_storage()
  tabs = [open_tab(bolted_zigzag), open_tab("/?challenge=18-71_xxxBxxAxxxxxB")]
  for at in [1, 0, 0, 0] { release_and_skip(tabs[at]) }
  expect tabs.all(says_unsaved)
  clear_list(tabs[each(0, 1)])
  for _ in 0..2 {
    expect tabs.map(standing) == ["Challenge lost.", "2 drops left"]
    for tab in tabs {
      expect drops_listed(tab).is_empty() and not says_unsaved(tab)
    }

    for tab in tabs { tab.reload() }
  }
}

test "two tabs' unsaved drops in one challenge all count, and the clearing tab's come first" {
  set_time_limit(180s)
  (clearer, outcome) = each((0, "Challenge won in 3."), (1, "Challenge won in 1."))
  fill_storage()
  tabs = [open_tab(bolted_zigzag), open_tab(bolted_zigzag)]
  repeat(tabs[0], "AB")
  wait(1s)
  repeat(tabs[1], "BA")
  for at in [0, 1, 0] { release_and_skip(tabs[at]) }
  expect tabs.map(standing) == ["1 drop left", "Challenge won in 1."]
  clear_list(tabs[clearer])
  for tab in tabs {
    expect standing(tab) == outcome and not says_unsaved(tab)
    tab.reload()
    expect standing(tab) == outcome and board_shown(tab) == "17-71_BABABAAABABAB_0"
  }
}

test "a challenge's cleared drops are put back if another tab's are saved over them" {
  set_time_limit(120s)
  var race = Race(bolted_zigzag, "/?challenge=18-71_xxxBxxAxxxxxB")
  release_and_skip(race.tabs[1])
  race.settle(0)
  for tab in race.tabs { tab.set_storage_full(true) }
  for at in [1, 0, 0, 0] { release_and_skip(race.tabs[at]) }
  for tab in race.tabs { tab.set_storage_full(false) }
  clear_list(race.tabs[0])

  // The other tab hears of the clearing before the clearer's own drops have been saved.
  cleared = race.tabs[0].stored(:local, key) else panic("nothing was saved")
  own = cleared.find_bytes(`,{"id":`) else panic("no drops were kept")
  rest = cleared.find_bytes(`],"clearing_id"`) else panic("it wasn't cleared")
  race.tabs[1].store(:local, key, cleared[..own] + cleared[rest..])
  race.settle(1)
  for _ in 0..2 {
    expect race.tabs.map(standing) == ["Challenge lost.", "1 drop left"]
    for tab in race.tabs { tab.reload() }
  }
}
