import random
import test_tabs { css, open_tab, wait }
import ./helpers { challenge_of, stacked, zigzag }
import ./playing {
  board_shown, bolted_zigzag, challenge_drops_listed, challenges_listed, chance_shown, clear_list,
  drop_and_count, drops_listed, landed, order_shown, release_and_skip, repeat, says_unsaved,
  standing, starred,
}
import ./racing { Race }

// Each letter is a drop: w wins, l loses, u is unlucky, k is lucky, o is ordinary play's and n is
// another challenge's. A capital is still falling.
fn after(letters: Str) -> Progress {
  challenge = challenge_of("17-71_xxBxxxAxxxxxB")
  var drops = List<Drop>(), falling_id: Text? = none
  for at, letter in letters.lower_ascii().bytes {
    if letter != letters[at] { falling_id = "{at}" }
    drops.push(Drop {
      id: "{at}",
      board: stacked(zigzag, if letter is 'l' | 'k' { "AABAAAAAAAAAB" } else { "BABABAAABABAB" }),
      won: if letter is 'l' | 'u' { 250 } else { 251 },
      bolts: match letter {
        'o' => none
        'n' => challenge_of("17-71_xxBxxxAxxxxxx").bolts
        else => challenge.bolts
      },
    })
  }

  var ledger = Ledger()
  ledger.add_missing(drops)
  Progress(challenge, ledger, falling_id)
}

test "the first three drops decide, once they've landed" {
  (drops, words, numbers) = each(
    ("", "3 drops left", ""),
    ("on", "3 drops left", ""),
    ("W", "2 drops left", ""),
    ("wll", "won in 1", "1"),
    ("wL", "won in 1", "1"),
    ("Lw", "1 drop left", "2"),
    ("konw", "won in 2", "12"),
    ("ukW", "0 drops left", "12"),
    ("ukL", "0 drops left", "12"),
    ("ukw", "won in 3", "123"),
    ("uklw", "lost", "123"),
    ("lllW", "lost", "123"),
  )
  expect after(drops).in_words() == words
  expect after(drops).landed_drops().map(entry => "{entry.number}").join("") == numbers
}

test "a challenge is won at the last ball, and its pair gets nothing from it" with test_tabs {
  tab = open_tab(bolted_zigzag)
  tab.set_frame_rate(10)
  repeat(tab, "AB")
  tab.click("Aim right")
  expect standing(tab) == "3 drops left"
  tab.click("Release 500 balls")
  wait(7500ms)
  expect landed(tab).1 > 250
    and standing(tab) == "2 drops left"
    and challenge_drops_listed(tab).is_empty()
  expect tab.is_disabled("Take a hint") and tab.is_disabled("Show the best")
  expect not tab.screen().contains("81.5%") and not tab.screen().contains("407.7")
  wait(1s)
  expect standing(tab) == "Challenge won in 1." and tab.count(css(".confetti")) == 1
  expect challenge_drops_listed(tab) == ["ABBBABABABABB 1 right: {landed(tab).1} won, 81.5% chance"]
  expect chance_shown(tab) == "81.5%" and tab.has_text(css(".tally"), "407.7")
  tab.click("Show the best")
  expect board_shown(tab) == "17-71_BABABAAABABAB_0" and chance_shown(tab) == "89.0%"
  tab.click("Zigzag")
  expect board_shown(tab) == "17-71_AAAAAAAAAAAAA_0" and tab.is_disabled("Undo")
  expect starred(tab).is_empty() and standing(tab) == ""
}

test "two tabs and a reload share the three drops, and a fourth changes nothing" with test_tabs {
  first = open_tab(bolted_zigzag)
  first.set_frame_rate(10)
  release_and_skip(first)
  second = open_tab(bolted_zigzag)
  expect standing(second) == "2 drops left"
  release_and_skip(second)
  first.click("Release 500 balls")
  wait(2s)
  expect standing(first) == "0 drops left"
  first.reload()
  expect standing(first) == "Challenge lost." and standing(second) == "Challenge lost."
  repeat(first, "BA")
  expect chance_shown(first) == "89.0%"
  release_and_skip(first)
  expect standing(first) == "Challenge lost." and first.count(css(".confetti")) == 0
  expect drops_listed(first).size == 4 and challenge_drops_listed(first).size == 3
}

test "once it's decided, hints lead to the best set-up that keeps the bolts" with test_tabs {
  tab = open_tab("/?challenge=1763-6317_xxxAAAAAAxxxx")
  for _ in 0..3 {
    expect tab.is_visible("Only 2 of 640 set-ups win. The best reaches 52.0%.")
    expect tab.is_disabled("Take a hint") and tab.is_disabled("Show the best")
    release_and_skip(tab)
  }

  for _ in 0..5 { tab.click("Take a hint") }
  expect board_shown(tab).starts_with("1763-6317_ABBAAAAAABBAA_") and tab.is_disabled("Take a hint")
}

test "a challenge's drop is marked, and Restack goes into or out of the challenge" with test_tabs {
  tab = open_tab("/?challenge=18-71_xxxBxxAxxxxxB")
  won = drop_and_count(tab)
  tab.click("All B")
  tab.click("Ripsaw")
  expect drops_listed(tab) == ["1 Challenge, 18-71 xxxBxxAxxxxxB AAABAAAAAAAAB middle {won} 92.2"]
  tab.click("Restack drop 1")
  expect board_shown(tab) == "18-71_AAABAAAAAAAAB_0" and chance_shown(tab) == "18.4%"
  expect standing(tab) == "2 drops left" and not tab.is_visible("Yours")
  tab.click("Undo")
  expect board_shown(tab) == "18-71_BBBBBBABBBBBB_0" and standing(tab) == "2 drops left"

  tab.visit("/?board=18-71_BA_0")
  release_and_skip(tab)
  tab.click("Your drops")
  tab.click("Restack drop 1")
  expect standing(tab) == "2 drops left"
  tab.click("Restack drop 2")
  expect board_shown(tab) == "18-71_BABABABABABAB_0" and standing(tab) == ""
}

test "restacking a drop that was altered in storage moves no bolt" with test_tabs {
  tab = open_tab(bolted_zigzag)
  release_and_skip(tab)
  text = tab.stored(:local, "peg-boards.drops") else panic("nothing was saved")
  tab.store(
    :local,
    "peg-boards.drops",
    text.replace(`"order":["a","a","b"`, `"order":["b","a","a"`),
  )
  tab.click("Your drops")
  tab.click("Restack drop 1")
  expect board_shown(tab) == "17-71_BABAAAAAAAAAB_0"
}

test "of two last drops in the same instant, only one counts" with test_tabs {
  var race = Race(bolted_zigzag, bolted_zigzag)
  (tab, rival) = (race.tabs[0], race.tabs[1])
  for _ in 0..2 { release_and_skip(tab) }
  race.settle(winner: 0)
  repeat(tab, "BA")
  tab.click("Release 500 balls")
  release_and_skip(rival)
  race.exchange(winner: 1)
  tab.click("Skip")
  expect standing(tab) == "Challenge lost." and drops_listed(tab).size == 4
}

test "with no room in the browser, a challenge still counts its drops for the visit"
    with test_tabs {
  tab = open_tab(bolted_zigzag)
  tab.set_storage_full(true)
  for _ in 0..3 { release_and_skip(tab) }
  expect standing(tab) == "Challenge lost." and says_unsaved(tab)
  tab.click("Zigzag")
  expect challenges_listed(tab) == ["1 17-71 xxBxxxAxxxxxB lost"]
}

type Move = release | skip | stack | undo | reload | leave_and_return

// These have 39.9%, 0.1% and 89.0%, so in practice only the last wins.
const orders = ["AABAAAAAAAAAB", "ABBBABABABABB", "BABABAAABABAB"]
const chances = ["39.9%", "0.1%", "89.0%"]

// `dropped` has the order of each release, and `falling` the place of the one in the reader's air.
fn standing_due(dropped: [Text], falling: Int?) -> Text {
  counted = dropped[..min(3, min(dropped.size, falling else 3))]
  if counted.find(orders[2]) is some(at) { return "Challenge won in {at + 1}." }
  if counted.size == 3 { return "Challenge lost." }
  ["3 drops left", "2 drops left", "1 drop left", "0 drops left"][min(3, dropped.size)]
}

// These are a few long runs, since a browser takes too long over Stet's usual hundreds.
test "whatever two tabs do, the first three drops decide, and only what has landed is shown"
    with test_tabs {
  set_time_limit(300s)
  seed = each(0..8)
  does_clear = seed >= 6
  var luck = random.new(seed)
  tabs = [open_tab(bolted_zigzag), open_tab(bolted_zigzag)]
  for tab in tabs { tab.set_frame_rate(1) }
  var dropped = List<Text>(), falling: List<Int?> = [none, none]
  for _ in 0..24 {
    at = luck.below(2)
    tab = tabs[at]
    before = order_shown(tab)
    match Move.all[luck.below(Move.all.size)] {
      :release => {
        tab.click("Release 500 balls")
        if falling[at] is none {
          falling[at] = dropped.size
          dropped.push(before)
        }
      }
      :skip => if falling[at].take() is not none { tab.click("Skip") }
      :stack => repeat(tab, ["A", "AB", "BA"][luck.below(3)])
      :undo => if tab.is_enabled("Undo") { tab.click("Undo") }
      :reload => {
        tab.reload()
        falling[at] = none
      }
      :leave_and_return => {
        tab.click("Zigzag")
        tab.click("Your challenges")
        tab.click("Reopen challenge 1")
        falling[at] = none
      }
    }

    if order_shown(tab) != before { falling[at] = none }
    if does_clear and falling[at] is none and not drops_listed(tab).is_empty() { clear_list(tab) }
    for reader in 0..2 {
      due = standing_due(dropped, falling[reader])
      expect standing(tabs[reader]) == due
      order = order_shown(tabs[reader])
      has_landed =
        List.filled_by(dropped.size, it => dropped[it] == order and it != falling[reader]).has(true)
      chance = chances[orders.find(order) else panic("a bolt has moved")]
      expect chance_shown(tabs[reader])
        == if has_landed or due.starts_with("Challenge") { chance } else { "?" }
    }
  }
}
