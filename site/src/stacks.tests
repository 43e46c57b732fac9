import test_tabs { css, open_blank_tab, open_tab, wait }
import ./old_saves { all_b_from_the_future, unstamped_all_b }
import ./playing {
  board_shown, chance_shown, drops_listed, order_shown, release_and_skip, repeat, says_unsaved,
  starred,
}
import ./racing { Race }

with test_tabs

const key = "peg-boards.stacks"

test "two tabs keep each other's stacks, and neither moves the other's board" {
  (first, second) = (open_tab("/"), open_tab("/"))
  second.click("Ripsaw")
  repeat(first, "BA")
  repeat(second, "ABB")
  second.click("Zigzag")
  expect order_shown(second) == "BABABABABABAB"
  second.click("All B")
  expect order_shown(first) == "BABABABABABAB"
  first.click("Ripsaw")
  expect order_shown(first) == "ABBABBABBABBA"
}

test "a friend's link doesn't replace the player's own stack" {
  tab = open_tab("/")
  repeat(tab, "BBA")
  tab.visit("/?board=17-71_AB_1")
  expect board_shown(tab) == "17-71_ABABABABABABA_1"
  tab.visit("/")
  expect board_shown(tab) == "17-71_BBABBABBABBAB_0"
}

test "Restack, Repeat and All A leave the player's own stack if they leave the link's" {
  set_time_limit(60s)
  tab = open_tab("/")
  repeat(tab, "BBA")
  tab.visit("/?board=17-71_AB_1")
  release_and_skip(tab)
  tab.click("Your drops")
  tab.click("Restack drop 1")
  repeat(tab, "AB")
  tab.visit("/")
  expect board_shown(tab) == "17-71_BBABBABBABBAB_0" and chance_shown(tab) == "23.8%"
  expect starred(tab) == ["Zigzag"] and drops_listed(tab).size == 1
  tab.visit("/?board=17-71_A_0")
  tab.click("All A")
  tab.visit("/")
  expect board_shown(tab) == "17-71_BBABBABBABBAB_0"
}

test "a stack that the player has made all A again isn't replaced by a link's" {
  tab = open_tab("/")
  tab.click("All B")
  tab.click("All A")
  tab.visit("/?board=17-71_AB_1")
  tab.visit("/")
  expect board_shown(tab) == "17-71_AAAAAAAAAAAAA_0"
}

test "a link's board that's changed and changed back is the player's own" {
  tab = open_tab("/")
  repeat(tab, "BBA")
  tab.visit("/?board=17-71_AB_1")
  tab.click("Aim left")
  tab.click("Aim right")
  tab.visit("/")
  expect board_shown(tab) == "17-71_ABABABABABABA_1" and chance_shown(tab) == "93.8%"
}

test "with no room in the browser, the stall still plays and keeps its stacks for the visit" {
  tab = open_tab("/")
  tab.set_storage_full(true)
  repeat(tab, "BBA")
  tab.click("Ripsaw")
  tab.click("Zigzag")
  expect order_shown(tab) == "BBABBABBABBAB"
}

test "a full browser isn't complained of until there's something to save" {
  tab = open_blank_tab()
  tab.set_storage_full(true)
  tab.visit("/")
  expect not says_unsaved(tab)
  tab.click("All B")
  expect says_unsaved(tab)
}

test "a saved pair is inspected again before it's played" {
  tab = open_tab("/?board=18-71_A_0")
  tab.click("Zigzag")
  text = tab.stored(:local, "peg-boards.stacks") else panic("nothing was saved")
  tab.store(:local, "peg-boards.stacks", text.replace("[1,8]", "[9,9]"))
  tab.click("Yours")
  expect tab.has_text(css(".toast"), "didn't pass inspection")
  expect board_shown(tab) == "17-71_AAAAAAAAAAAAA_0"
}

test "of two links that are opened in the same instant, both pairs are kept" {
  set_time_limit(60s)
  var race = Race("/?board=18-71_BA_0", "/?board=3715-327_BA_0")
  race.settle(each(0, 1))
  for tab in race.tabs { release_and_skip(tab) }
  race.settle(0)
  tab = race.next_visit()
  tab.click(css("#pairs [role=tab]", showing: "Yours"))
  expect tab.texts(css(".posted option")) == ["18-71", "3715-327"]
  tab.type("Your pairs", "18-71")
  expect board_shown(tab) == "18-71_BABABABABABAB_0" and chance_shown(tab) == "97.5%"
  expect starred(tab) == ["Yours"]
  tab.type("Your pairs", "3715-327")
  expect board_shown(tab) == "3715-327_BABABABABABAB_0" and chance_shown(tab) == "38.1%"
  expect starred(tab).is_empty()
}

test "a stack that's changed while a link loads is kept, and so is the link's pair" {
  set_time_limit(60s)
  var race = Race("/", "/")
  first = race.tabs[0]
  first.click("All B")
  race.settle(0)
  race.tabs[1].visit("/?board=18-71_BA_0")
  first.click("Swap panel 1, now B")
  race.settle(each(0, 1))
  first.click("Ripsaw")
  first.click("Zigzag")
  expect order_shown(first) == "ABBBBBBBBBBBB"
  race.settle(0)
  tab = race.next_visit()
  expect order_shown(tab) == "ABBBBBBBBBBBB"
  tab.click("Yours")
  expect board_shown(tab) == "18-71_BABABABABABAB_0"
}

test "a link doesn't replace a stack that's first changed while it loads" {
  var race = Race("/", "/")
  race.tabs[0].click("All B")
  wait(1s)
  race.tabs[1].visit("/?board=17-71_AB_1")
  race.settle(each(0, 1))
  expect board_shown(race.next_visit()) == "17-71_BBBBBBBBBBBBB_0"
}

test "a change outranks a stack that was saved while the clock was wrong" {
  var race = Race("/", "/")
  tab = race.tabs[0]
  tab.store(:local, key, all_b_from_the_future)
  race.settle(0)
  repeat(tab, "BA")
  race.settle(0)
  expect board_shown(race.next_visit()) == "17-71_BABABABABABAB_0"
}

test "an open tab doesn't undo a change that has no stamp, or the removal of the site's data" {
  (text, order) = each((some(unstamped_all_b), "BBBBBBBBBBBBB"), (none, "AAAAAAAAAAAAA"))
  tab = open_tab("/")
  repeat(tab, "BA")
  tab.store(:local, key, text)
  tab.click("Ripsaw")
  tab.visit("/")
  expect order_shown(tab) == order
}
