import test_tabs { css, open_tab, wait }
import ./old_saves { all_b_from_the_future, unstamped_all_b }
import ./playing { board_shown, chance_shown, order_shown, release_and_skip, repeat, starred }
import ./racing { Race }

with test_tabs

const key = "peg-boards.stacks"

test "of two links that are opened in the same instant, both pairs are kept" {
  set_time_limit(60s)
  var race = Race("/?board=18-71_BA_0", "/?board=3715-327_BA_0")
  race.settle(each(0, 1))
  for tab in race.tabs { release_and_skip(tab) }
  race.settle(0)
  tab = race.next_visit()
  tab.click(css("#pairs [role=tab]", showing: "Yours"))
  expect tab.texts(css(".posted option")) == ["18-71", "3715-327"]
  tab.type("Your pairs", "18-71")
  expect board_shown(tab) == "18-71_BABABABABABAB_0" and chance_shown(tab) == "97.5%"
  expect starred(tab) == ["Yours"]
  tab.type("Your pairs", "3715-327")
  expect board_shown(tab) == "3715-327_BABABABABABAB_0" and chance_shown(tab) == "38.1%"
  expect starred(tab).is_empty()
}

test "a stack that's changed while a link loads is kept, and so is the link's pair" {
  set_time_limit(60s)
  var race = Race("/", "/")
  first = race.tabs[0]
  first.click("All B")
  race.settle(0)
  race.tabs[1].visit("/?board=18-71_BA_0")
  first.click("Swap panel 1, now B")
  race.settle(each(0, 1))
  first.click("Ripsaw")
  first.click("Zigzag")
  expect order_shown(first) == "ABBBBBBBBBBBB"
  race.settle(0)
  tab = race.next_visit()
  expect order_shown(tab) == "ABBBBBBBBBBBB"
  tab.click("Yours")
  expect board_shown(tab) == "18-71_BABABABABABAB_0"
}

test "a link doesn't replace a stack that's first changed while it loads" {
  var race = Race("/", "/")
  race.tabs[0].click("All B")
  wait(1s)
  race.tabs[1].visit("/?board=17-71_AB_1")
  race.settle(each(0, 1))
  expect board_shown(race.next_visit()) == "17-71_BBBBBBBBBBBBB_0"
}

test "a change outranks a stack that was saved while the clock was wrong" {
  var race = Race("/", "/")
  tab = race.tabs[0]
  tab.store(:local, key, all_b_from_the_future)
  race.settle(0)
  repeat(tab, "BA")
  race.settle(0)
  expect board_shown(race.next_visit()) == "17-71_BABABABABABAB_0"
}

test "an open tab doesn't undo a change that has no stamp, or the removal of the site's data" {
  (text, order) = each((some(unstamped_all_b), "BBBBBBBBBBBBB"), (none, "AAAAAAAAAAAAA"))
  tab = open_tab("/")
  repeat(tab, "BA")
  tab.store(:local, key, text)
  tab.click("Ripsaw")
  tab.visit("/")
  expect order_shown(tab) == order
}
