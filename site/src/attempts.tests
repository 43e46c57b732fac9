import test_tabs { css, open_tab }
import ./playing { board_shown, bolted_zigzag, order_shown, repeat }

with test_tabs

test "a challenge starts with its free rows A, and no way of restacking moves a bolt" {
  tab = open_tab(bolted_zigzag)
  expect board_shown(tab) == "17-71_AABAAAAAAAAAB_0" and tab.is_disabled("Undo")
  expect tab.is_visible("Only 640 of 5,120 set-ups win. The best reaches 89.0%.")
  tab.click("All B")
  expect order_shown(tab) == "BBBBBBABBBBBB"
  repeat(tab, "AB")
  expect order_shown(tab) == "ABBBABABABABB"
  tab.click("All A")
  expect order_shown(tab) == "AABAAAAAAAAAB"
  var seen = Set<Text>()
  for _ in 0..8 {
    tab.click("Stack at random")
    order = order_shown(tab)
    expect order[2] == 'B' and order[6] == 'A' and order[12] == 'B'
    seen.add(order)
  }

  expect seen.size > 4
}

test "a challenge and its pair each keep their own board and steps" {
  tab = open_tab("/")
  repeat(tab, "BBA")
  tab.visit(bolted_zigzag)
  expect order_shown(tab) == "AABAAAAAAAAAB" and tab.is_disabled("Undo")
  tab.click("All B")
  tab.click("Aim left")
  tab.click("Zigzag")
  expect board_shown(tab) == "17-71_BBABBABBABBAB_0" and tab.is_disabled("Undo")
  expect tab.address().ends_with("?board=17-71_BBABBABBABBAB_0") and not tab.is_visible("Challenge")
  tab.visit("/?challenge=17-71_xxBxxxAxxxxxx")
  expect board_shown(tab) == "17-71_AABAAAAAAAAAA_0" and tab.is_visible("Challenge")
  tab.visit(bolted_zigzag)
  expect board_shown(tab) == "17-71_BBBBBBABBBBBB_-1"
}

test "the address and the copied link give the challenge alone, and its pair isn't made yours" {
  address = "/?challenge=18-71_xxxBxxAxxxxxB"
  tab = open_tab(address)
  tab.click("All B")
  tab.click("Copy link")
  expect (tab.copied() else "").ends_with(address) and tab.address().ends_with(address)
  tab.reload()
  expect board_shown(tab) == "18-71_BBBBBBABBBBBB_0" and not tab.is_visible("Yours")
  tab.click("Ripsaw")
  tab.reload()
  expect not tab.is_visible("Yours")
}

test "playing a challenge's pair from the workshop leaves the challenge" {
  tab = open_tab("/?challenge=18-71_xxxBxxAxxxxxB")
  tab.click("Make a pair")
  tab.click("Play this pair")
  expect board_shown(tab) == "18-71_AAAAAAAAAAAAA_0" and tab.is_visible("Yours")
}

test "a challenge that's refused says why, and changes nothing" {
  (text, why) = each(
    ("1557-55417_BBBBBBxxxxxxx", "No set-up wins that challenge. The best reaches only 49.0%."),
    ("99-71_xxBxxxAxxxxxB", "pair didn't pass inspection, since A doesn't lose alone"),
    ("17-71_xxxxxxxxxxxxx", "doesn't describe a challenge"),
    ("17-71_BABABABxxxxxx", "doesn't describe a challenge"),
    ("17-71_xxB", "doesn't describe a challenge"),
  )
  tab = open_tab("/?challenge={text}")
  expect tab.has_text(css(".toast"), why) and board_shown(tab) == "17-71_AAAAAAAAAAAAA_0"
  expect tab.stored(:local, "peg-boards.challenges") is none
}

test "neither a board in the link nor a saved one moves a bolt" {
  tab = open_tab("{bolted_zigzag}&board=17-71_BA_1")
  expect board_shown(tab) == "17-71_AABAAAAAAAAAB_0"
  text = tab.stored(:local, "peg-boards.challenges") else panic("nothing was saved")
  tab.store(
    :local,
    "peg-boards.challenges",
    text.replace(`"order":["a","a","b"`, `"order":["b","a","a"`),
  )
  tab.reload()
  expect order_shown(tab) == "BABAAAAAAAAAB"
  tab.click("All A")
  tab.click("Undo")
  expect order_shown(tab) == "BABAAAAAAAAAB" and tab.is_disabled("Undo")
}
