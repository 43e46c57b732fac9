import test_tabs { css, open_tab }
import ../playing {
  board_shown, bolted_zigzag, challenges_listed, chance_shown, release_and_skip, repeat, standing,
}
import ../racing { Race }

with test_tabs

test "only a challenge that was offered is listed, and only once" {
  tab = open_tab("/")
  expect challenges_listed(tab).is_empty()
  expect tab.is_visible("Open a challenge, and it'll be listed here.")
  for text in [
    "1763-6317_xxxAAAAAAxxxx",
    "1557-55417_BBBBBBxxxxxxx",
    "99-71_xxBxxxAxxxxxB",
    "17-71_xxxxxxxxxxxxx",
    "17-71_BABABABxxxxxx",
    "17-71_xxB",
    "1763-6317_xxxaaaaaaxxxx",
  ] {
    tab.visit("/?challenge={text}")
  }

  expect challenges_listed(tab) == ["1 1763-6317 xxxAAAAAAxxxx 3 drops left"]
}

test "a challenge is reopened as it was left, with its forecast hidden" {
  tab = open_tab("/?challenge=18-71_xxxBxxAxxxxxB")
  release_and_skip(tab)
  tab.click("All B")
  tab.click("Ripsaw")
  tab.reload()
  expect not tab.is_visible("Yours")
  expect challenges_listed(tab) == ["1 18-71 xxxBxxAxxxxxB 2 drops left"]
  tab.click("Reopen challenge 1")
  expect board_shown(tab) == "18-71_BBBBBBABBBBBB_0" and chance_shown(tab) == "?"
  tab.click("Ripsaw")
  tab.click("Your drops")
  tab.click("Restack drop 1")
  expect board_shown(tab) == "18-71_AAABAAAAAAAAB_0" and chance_shown(tab) == "18.4%"
  expect standing(tab) == "2 drops left"
}

test "the list gives each outcome, once the last ball has landed" {
  tab = open_tab("/?challenge=18-71_xxxBxxAxxxxxB")
  for _ in 0..3 { release_and_skip(tab) }
  tab.visit(bolted_zigzag)
  release_and_skip(tab)
  repeat(tab, "BA")
  tab.click("Release 500 balls")
  lost = "1 18-71 xxxBxxAxxxxxB lost"
  expect challenges_listed(tab) == ["2 17-71 xxBxxxAxxxxxB 1 drop left", lost]
  tab.click("Skip")
  expect challenges_listed(tab) == ["2 17-71 xxBxxxAxxxxxB won in 2", lost]
}

test "a saved challenge is inspected again before it's reopened" {
  tab = open_tab("/?challenge=18-71_xxxBxxAxxxxxB")
  release_and_skip(tab)
  tab.click("Zigzag")
  (key, topic, button) = each(
    ("peg-boards.challenges", "Your challenges", "Reopen challenge 1"),
    ("peg-boards.drops", "Your drops", "Restack drop 1"),
  )
  text = tab.stored(:local, key) else panic("nothing was saved")
  tab.store(:local, key, text.replace("[1,8]", "[1,1]"))
  tab.click(topic)
  tab.click(button)
  expect tab.has_text(css(".toast"), "No set-up wins that challenge")
  expect board_shown(tab) == "17-71_AAAAAAAAAAAAA_0"
}

test "of two challenges that are opened in the same instant, both are listed" {
  var race = Race(bolted_zigzag, "/?challenge=18-71_xxxBxxAxxxxxB")
  race.exchange(winner: 1)
  expect challenges_listed(race.tabs[0])
    == ["2 17-71 xxBxxxAxxxxxB 3 drops left", "1 18-71 xxxBxxAxxxxxB 3 drops left"]
}
