// The button and its question, and what a clearing leaves on the page. The tests of storage and of
// other tabs are in clearing_for_room.tests and clearing_in_tabs.tests, one folder up.
import test_tabs { css, open_tab, role }
import ../playing {
  ask_to_clear, board_shown, bolted_zigzag, challenge_drops_listed, challenges_listed, chance_shown,
  clear_list, drop_on_all_a, drops_listed, landed, release_and_skip, repeat, standing, starred,
}

with test_tabs

test "it asks first, and only Clear empties the list" {
  tab = open_tab("/")
  tab.click("Your drops")
  expect tab.is_disabled("Clear the list")
  (first, second) = (drop_on_all_a(tab), drop_on_all_a(tab))
  expect ask_to_clear(tab) == "Clear all 2 drops?" and tab.is_focused("Keep")
  tab.click("Keep")
  expect drops_listed(tab) == ["2 {second}", "1 {first}"]
  tab.click("Clear the list")
  tab.press("escape")
  expect drops_listed(tab) == ["2 {second}", "1 {first}"]
  clear_list(tab)
  expect tab.is_focused(role(:tab, "Your drops"))
  expect drops_listed(tab).is_empty() and tab.is_disabled("Clear the list")
  expect tab.is_visible("Release some balls, and they'll be noted here.")
  tab.reload()
  expect drops_listed(tab).is_empty()
}

test "the next drop is number 1, and restacks its own board" {
  tab = open_tab("/")
  for _ in 0..3 { release_and_skip(tab) }
  clear_list(tab)
  tab.click("Ripsaw")
  tab.click("All B")
  release_and_skip(tab)
  line = "1 Ripsaw BBBBBBBBBBBBB middle {landed(tab).1} 219.9"
  expect drops_listed(tab) == [line]
  tab.reload()
  expect drops_listed(tab) == [line]
  tab.click("Zigzag")
  tab.click("Restack drop 1")
  expect board_shown(tab) == "1338-7155_BBBBBBBBBBBBB_0"
}

test "the star, the board, the balls and the Undo steps all stay" {
  tab = open_tab("/")
  repeat(tab, "BA")
  release_and_skip(tab)
  tray = landed(tab)
  expect ask_to_clear(tab) == "Clear 1 drop?"
  tab.click("Clear")
  expect starred(tab) == ["Zigzag"] and chance_shown(tab) == "93.8%"
  expect landed(tab) == tray and tray.0 + tray.1 == 500
  tab.click("Undo")
  expect board_shown(tab) == "17-71_AAAAAAAAAAAAA_0" and chance_shown(tab) == "11.6%"
  expect drops_listed(tab).is_empty()
  tab.reload()
  expect starred(tab) == ["Zigzag"]
}

test "a pair stays under Yours" {
  tab = open_tab("/?board=18-71_BA_0")
  release_and_skip(tab)
  tab.click("Misfits")
  clear_list(tab)
  tab.reload()
  tab.click("Yours beaten")
  expect board_shown(tab) == "18-71_BABABABABABAB_0"
}

test "the button is disabled while balls are falling" {
  tab = open_tab("/")
  release_and_skip(tab)
  tab.click("Your drops")
  expect tab.is_enabled("Clear the list")
  tab.click("Release 500 balls")
  expect tab.is_disabled("Clear the list")
  tab.click("Skip")
  expect ask_to_clear(tab) == "Clear all 2 drops?"
}

test "the question follows another tab's drops, and goes if that tab clears them" {
  (tab, other) = (open_tab("/"), open_tab("/"))
  release_and_skip(tab)
  expect ask_to_clear(tab) == "Clear 1 drop?"
  release_and_skip(other)
  expect tab.is_visible("Clear all 2 drops?")
  clear_list(other)
  release_and_skip(other)
  expect tab.count(css("dialog")) == 0 and drops_listed(tab).size == 1
}

test "a challenge keeps its spent drops, its forecasts and its outcome" {
  tab = open_tab(bolted_zigzag)
  for _ in 0..2 { release_and_skip(tab) }
  listed = challenge_drops_listed(tab)
  clear_list(tab)
  if each(true, false) { tab.reload() }
  expect standing(tab) == "1 drop left"
    and challenge_drops_listed(tab) == listed
    and listed.size == 2
  expect chance_shown(tab) == "39.9%" and drops_listed(tab).is_empty()
  repeat(tab, "BA")
  expect chance_shown(tab) == "?"
  release_and_skip(tab)
  expect drops_listed(tab)
    == ["1 Challenge, 17-71 xxBxxxAxxxxxB BABABAAABABAB middle {landed(tab).1} 445.0"]
  clear_list(tab)
  tab.reload()
  expect challenges_listed(tab) == ["1 17-71 xxBxxxAxxxxxB won in 3"]
}
