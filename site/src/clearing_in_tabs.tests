// Clearing "Your drops" while another tab is open, and there's room to save.
import test_tabs { open_tab }
import ./playing {
  ask_to_clear, bolted_zigzag, chance_shown, clear_list, drop_on_all_a, drops_listed,
  release_and_skip, repeat, standing, starred,
}
import ./racing { Race }

with test_tabs

const key = "peg-boards.drops"

test "the list is cleared in both tabs, and both start again from 1" {
  set_time_limit(120s)
  tabs = [open_tab("/"), open_tab("/")]
  for at in 0..4 { release_and_skip(tabs[at / 2]) }
  expect ask_to_clear(tabs[0]) == "Clear all 4 drops?"
  tabs[0].click("Clear")
  for tab in tabs { expect drops_listed(tab).is_empty() }
  (first, second) = (drop_on_all_a(tabs[1]), drop_on_all_a(tabs[0]))
  for tab in tabs { expect drops_listed(tab) == ["2 {second}", "1 {first}"] }
  for tab in tabs { tab.reload() }
  for tab in tabs { expect drops_listed(tab) == ["2 {second}", "1 {first}"] }
}

test "a drop that's cleared while it falls in another tab isn't listed when it lands" {
  (tab, other) = (open_tab(bolted_zigzag), open_tab("/"))
  repeat(tab, "BA")
  tab.click("Release 500 balls")
  clear_list(other)
  expect standing(tab) == "2 drops left" and chance_shown(tab) == "?"
  tab.click("Skip")
  expect standing(tab) == "Challenge won in 1." and drops_listed(tab).is_empty()
}

test "a star that another tab's drop has won stays, while this tab's balls fall" {
  (tab, other) = (open_tab("/?board=17-71_BA_0"), open_tab("/?board=17-71_BA_0"))
  tab.click("Release 500 balls")
  release_and_skip(other)
  clear_list(other)
  expect tab.is_enabled("Skip") and starred(tab) == ["Zigzag"]
}

test "a clearing that another tab's save overwrote is made again" {
  var race = Race("/", "/")
  (tab, rival) = (race.tabs[0], race.tabs[1])
  for _ in 0..2 { release_and_skip(tab) }
  race.settle(winner: 0)
  clear_list(tab)
  (own, rivals) = (drop_on_all_a(tab), drop_on_all_a(rival))
  race.exchange(winner: 1)
  tab.reload()
  expect drops_listed(tab) == ["2 {own}", "1 {rivals}"]
}

test "a tab that slept through a clearing doesn't bring its drops back" {
  var race = Race("/", "/")
  (tab, other) = (race.tabs[0], race.tabs[1])
  for _ in 0..2 { release_and_skip(tab) }
  race.settle(winner: 0)
  clear_list(other)
  tab.store(:local, key, other.stored(:local, key), is_heard: false)
  line = drop_on_all_a(tab)
  expect drops_listed(tab) == ["1 {line}"]
}
