// Saving "Your drops", across reloads and tabs.
import random
import test_tabs { css, open_blank_tab, open_tab, wait }
import ./playing {
  board_shown, chance_shown, clear_list, drop_and_count, drop_on_all_a, drops_listed, landed,
  next_visit, numbers_in, order_shown, release_and_skip, repeat, says_unsaved, starred,
}
import ./racing { Race }

with test_tabs

test "drops outlast a reload, and the numbering goes on" {
  tab = open_tab("/")
  repeat(tab, "BA")
  first = drop_and_count(tab)
  tab.click("Ripsaw")
  tab.click("All B")
  second = drop_and_count(tab)
  tab.reload()
  earlier: List<Text> = [
    "2 Ripsaw BBBBBBBBBBBBB middle {second} 219.9",
    "1 Zigzag BABABABABABAB middle {first} 468.8",
  ]
  expect drops_listed(tab) == earlier
  third = drop_and_count(tab)
  expect drops_listed(tab) == ["3 Ripsaw BBBBBBBBBBBBB middle {third} 219.9"] + earlier
  tab.click("Restack drop 1")
  expect board_shown(tab) == "17-71_BABABABABABAB_0" and chance_shown(tab) == "93.8%"
}

test "balls that are in the air when the page goes are listed once, and earn their star" {
  set_time_limit(60s)
  (order, expected, stars) = each(("BABABABABABAB", "468.8", 1), ("AAAAAAAAAAAAA", "57.8", 0))
  var tab = open_tab("/")
  tab.set_frame_rate(10)
  repeat(tab, order)
  tab.click("Release 500 balls")
  wait(2s)
  expect drops_listed(tab).is_empty() and starred(tab).is_empty()
  if each(true, false) {
    tab.reload()
  } else {
    tab.close()
    tab = open_tab("/")
  }

  [line] = drops_listed(tab) else panic("there should be one drop")
  won = numbers_in(line)[1]
  expect line == "1 Zigzag {order} middle {won} {expected}" and (won > 250) == (stars == 1)
  expect starred(tab) == List.filled(stars, "Zigzag")
  expect landed(tab) == (0, 0) and tab.is_disabled("Skip")
  tab.reload()
  expect drops_listed(tab) == [line]
}

test "what's saved at the release is what then lands, and its own tab waits for the last ball" {
  tab = open_tab("/?board=17-71_BA_0")
  tab.set_frame_rate(10)
  tab.click("Release 500 balls")
  other = open_tab("/")
  foretold = drops_listed(other)
  other.close()
  wait(7500ms)
  expect drops_listed(tab).is_empty() and starred(tab).is_empty()
  wait(1s)
  expect foretold == ["1 Zigzag BABABABABABAB middle {landed(tab).1} 468.8"]
  expect drops_listed(tab) == foretold and starred(tab) == ["Zigzag"]
}

test "two tabs keep each other's drops" {
  (first, second) = (open_tab("/"), open_tab("/"))
  zigzag_won = drop_and_count(first)
  second.click("Ripsaw")
  second.click("All B")
  ripsaw_won = drop_and_count(second)
  for tab in [first, second] {
    tab.reload()
    expect drops_listed(tab) == [
      "2 Ripsaw BBBBBBBBBBBBB middle {ripsaw_won} 219.9",
      "1 Zigzag AAAAAAAAAAAAA middle {zigzag_won} 57.8",
    ]
  }
}

test "another tab's drop has its own number and star while this tab's balls are falling" {
  (first, second) = (open_tab("/?board=17-71_BA_0"), open_tab("/?board=17-71_AB_1"))
  first.click("Release 500 balls")
  later = "2 Zigzag ABABABABABABA 1 right {drop_and_count(second)} 468.8"
  expect drops_listed(first) == [later] and starred(first) == ["Zigzag"]
  first.click("Skip")
  expect drops_listed(first) == [later, "1 Zigzag BABABABABABAB middle {landed(first).1} 468.8"]
  expect drops_listed(second) == drops_listed(first)
}

test "with no room in the browser, the list lasts for the visit" {
  tab = open_tab("/")
  saved = "1 {drop_on_all_a(tab)}"
  tab.set_storage_full(true)
  repeat(tab, "BA")
  second = "2 Zigzag BABABABABABAB middle {drop_and_count(tab)} 468.8"
  third = "3 Zigzag BABABABABABAB middle {drop_and_count(tab)} 468.8"
  expect drops_listed(tab) == [third, second, saved] and starred(tab) == ["Zigzag"]
  tab.reload()
  expect drops_listed(tab) == [saved]
}

test "a drop that couldn't be saved is saved with the next, if there's room by then" {
  tab = open_tab("/")
  tab.set_storage_full(true)
  first = "1 {drop_on_all_a(tab)}"
  tab.set_storage_full(false)
  second = "2 {drop_on_all_a(tab)}"
  tab.reload()
  expect drops_listed(tab) == [second, first]
}

test "a tab that couldn't save keeps its list, and doesn't erase that of one that could" {
  (first, second) = (open_tab("/?board=17-71_BA_0"), open_tab("/?board=17-71_A_0"))
  first.set_storage_full(true)
  unsaved = "1 Zigzag BABABABABABAB middle {drop_and_count(first)} 468.8"
  first.set_storage_full(false)
  saved = "1 {drop_on_all_a(second)}"
  later = "2 Zigzag BABABABABABAB middle {drop_and_count(first)} 468.8"
  expect drops_listed(first) == [later, unsaved] and says_unsaved(first)
  second.reload()
  expect drops_listed(second) == [saved]
}

test "of two tabs that release in the same instant, neither loses its drop" {
  var race = Race("/", "/?board=17-71_BA_0")
  (tab, rival) = (race.tabs[0], race.tabs[1])
  (own_won, rival_won) = (drop_and_count(tab), drop_and_count(rival))
  race.exchange(winner: 1)
  tab.reload()
  expect drops_listed(tab) == [
    "2 Zigzag AAAAAAAAAAAAA middle {own_won} 57.8",
    "1 Zigzag BABABABABABAB middle {rival_won} 468.8",
  ]
}

type Move = release | skip | change | reload

// These are a few long runs, since a browser takes too long over Stet's usual hundreds.
test "whatever two tabs do, each lists every release once, but for its own that's falling" {
  set_time_limit(180s)
  (seed, does_clear) = each((0, false), (1, false), (2, true))
  var luck = random.new(seed)
  tabs = [open_tab("/?board=17-71_BA_0"), open_tab("/?board=1338-7155_A_0")]
  for tab in tabs { tab.set_frame_rate(1) }
  var due = List<Text>(), counts = Map<Int, Int>(), falling: List<Int?> = [none, none]
  for _ in 0..24 {
    at = luck.below(2)
    tab = tabs[at]
    is_eager = falling[at] is none and luck.chance(0.6)
    move = if is_eager { Move.release } else { Move.all[luck.below(Move.all.size)] }
    match move {
      :release => {
        tab.click("Release 500 balls")
        if falling[at] is none {
          due.push("{due.size + 1} {["Zigzag", "Ripsaw"][at]} {order_shown(tab)} middle")
          falling[at] = due.size
        }
      }
      :skip => if falling[at].take() is some(number) {
        tab.click("Skip")
        expect number == 0 or counts.get_or_insert(number, landed(tab).1) == landed(tab).1
      }
      :change => {
        tab.click(css(".rack li:nth-child({1 + luck.below(13)}) .letter"))
        falling[at] = none
      }
      :reload => {
        tab.reload()
        falling[at] = none
      }
    }

    if does_clear and falling[at] is none and not due.is_empty() and luck.chance(0.5) {
      clear_list(tab)
      (due, counts) = ([], Map())

      // The other tab's balls go on falling, but their drop has no number now.
      falling[1 - at] = falling[1 - at].map(_ => 0)
    }

    for reader in 0..2 {
      numbers =
        List.filled_by(due.size, index => index + 1).filter(number => number != falling[reader])
      lines = drops_listed(tabs[reader]).reversed()
      expect lines.size == numbers.size
      for place, number in numbers {
        won = copy counts.get_or_insert(number, numbers_in(lines[place])[1])
        expect lines[place].starts_with("{due[number - 1]} {won} ")
      }
    }
  }
}

test "a saved drop's pair is inspected again before it's restacked" {
  tab = open_tab("/?board=18-71_BA_0")
  release_and_skip(tab)
  tab.click("Zigzag")
  honest = "2 {drop_on_all_a(tab)}"
  tab.reload()
  expect drops_listed(tab)[1].starts_with("1 Yours, 18-71 BABABABABABAB middle")
  tab.click("Restack drop 1")
  expect board_shown(tab) == "18-71_BABABABABABAB_0"

  tab.click("Zigzag")
  text = tab.stored(:local, key) else panic("nothing was saved")
  tab.store(:local, key, text.replace("[1,8]", "[9,9]"))
  tab.reload()
  [kept, altered] = drops_listed(tab) else panic("there should be two drops")
  expect kept == honest and altered.starts_with("1 Yours, 99-71")
  tab.click("Restack drop 1")
  expect tab.has_text(css(".toast"), "didn't pass inspection")
  expect board_shown(tab) == "17-71_AAAAAAAAAAAAA_0"
}

test "a damaged list gives way to a new one, and takes no star or stack with it" {
  var tab = open_tab("/")
  repeat(tab, "BA")
  release_and_skip(tab)
  text = tab.stored(:local, key) else panic("nothing was saved")
  tab.close()

  // An open page would notice the damage, and put its own drop back.
  tab = open_blank_tab()
  tab.store(:local, key, text[..text.size - 5])
  tab = next_visit([tab])
  expect drops_listed(tab).is_empty() and starred(tab) == ["Zigzag"]
  expect board_shown(tab) == "17-71_BABABABABABAB_0"
  line = "1 Zigzag BABABABABABAB middle {drop_and_count(tab)} 468.8"
  expect drops_listed(next_visit([tab])) == [line]
}
