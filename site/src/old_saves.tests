// What players' browsers hold, as fixed text, and the tests that it still opens. Never rewrite one
// of these to match the code. If the saved form changes, add its new text beside the old.
import json
import test_tabs { BrowserTab, open_blank_tab }
import ./ledger { Ledger }
import ./playing {
  board_shown, bolted_zigzag, drops_listed, release_and_skip, standing, starred, teeth_in,
}

with test_tabs

// These are from before changes were stamped with `changed_at`.
const unstamped_stacks = `{"latest_first":[{"pair":{"a":{"tooth":[1,7]},"b":{"tooth":[7,1]}},"order":["b","b","b","a","a","a","a","a","a","a","a","a","b"],"aim":-1}]}`
pub const unstamped_all_b = `{"latest_first":[{"pair":{"a":{"tooth":[1,7]},"b":{"tooth":[7,1]}},"order":["b","b","b","b","b","b","b","b","b","b","b","b","b"],"aim":0}]}`
const unstamped_challenges = `{"opened":[{"challenge":{"pair":{"a":{"tooth":[1,7]},"b":{"tooth":[7,1]}},"bolts":[null,null,"b",null,null,null,"a",null,null,null,null,null,"b"]},"order":["b","b","b","b","b","b","a","b","b","b","b","b","b"],"aim":-1}]}`
const unstamped_draft = `{"draft":{"a":{"tooth":[2,4]},"b":{"tooth":[7,1]}}}`

// This was saved by a clock that said 2100.
pub const all_b_from_the_future = `{"latest_first":[{"pair":{"a":{"tooth":[1,7]},"b":{"tooth":[7,1]}},"order":["b","b","b","b","b","b","b","b","b","b","b","b","b"],"aim":0,"changed_at":4102444800000}]}`

// These are single drops, from before there were challenges or clearing.
const winning_drop = `{"id":"old","board":{"pair":{"a":{"tooth":[1,7]},"b":{"tooth":[7,1]}},"order":["b","a","b","a","b","a","a","a","b","a","b","a","b"],"aim":0},"won":440}`
const losing_drop = `{"id":"old","board":{"pair":{"a":{"tooth":[1,7]},"b":{"tooth":[7,1]}},"order":["a","a","a","a","a","a","a","a","a","a","a","a","a"],"aim":0},"won":58}`

// A list as it was saved before it could be cleared.
pub fn list_of(lines: [Text]) -> Text { `{"rounds":[` + lines.join(",") + `]}` }

// Each of these has an id of its own, which is as long as a real one.
pub fn losing_drops(count: Int) -> Text {
  list_of(List.filled_by(count, at => losing_drop.replace("old", at.zero_pad(36))))
}

fn open_with(saves: [(Str, Str)], address: Str) -> BrowserTab {
  tab = open_blank_tab()
  for (name, text) in saves { tab.store(:local, "peg-boards.{name}", text) }
  tab.visit(address)
  tab
}

test "stars, stacks and a draft from before drops were saved still open" {
  tab = open_with(
    [
      ("prizes", `{"beaten":["1338-7155"]}`),
      ("stacks", unstamped_stacks),
      ("bench", unstamped_draft),
    ],
    "/",
  )
  expect board_shown(tab) == "17-71_BBBAAAAAAAAAB_-1" and starred(tab) == ["Ripsaw"]
  expect drops_listed(tab).is_empty()
  tab.click("Make a pair")
  expect teeth_in(tab, ".editor") == "24-71"
}

test "drops from before there were challenges still open, and count toward none" {
  tab = open_with([("drops", list_of([winning_drop]))], "/")
  expect drops_listed(tab) == ["1 Zigzag BABABAAABABAB middle 440 445.0"]
  release_and_skip(tab)
  text = tab.stored(:local, "peg-boards.drops") else panic("nothing was saved")
  expect text.contains(winning_drop) and not text.contains("bolts")
  tab.visit(bolted_zigzag)
  expect standing(tab) == "3 drops left"
}

test "a challenge from before changes were stamped opens as it was left" {
  tab = open_with([("challenges", unstamped_challenges)], bolted_zigzag)
  expect board_shown(tab) == "17-71_BBBBBBABBBBBB_-1"
}

// These have every field that's saved today.
const stacks = `{"latest_first":[{"pair":{"a":{"tooth":[1,8]},"b":{"tooth":[7,1]}},"order":["b","a","b","a","b","a","b","a","b","a","b","a","b"],"aim":1,"changed_at":1800000000000}]}`
const challenges = `{"opened":[{"challenge":{"pair":{"a":{"tooth":[1,7]},"b":{"tooth":[7,1]}},"bolts":[null,null,"b",null,null,null,"a",null,null,null,null,null,"b"]},"order":["b","b","b","b","b","b","a","b","b","b","b","b","b"],"aim":-1,"changed_at":1800000000000}]}`
const drops = `{"rounds":[{"id":"listed","board":{"pair":{"a":{"tooth":[1,7]},"b":{"tooth":[7,1]}},"order":["b","b","b","b","b","b","a","b","b","b","b","b","b"],"aim":0},"won":58,"bolts":[null,null,"b",null,null,null,"a",null,null,null,null,null,"b"]}],"spent":[{"id":"cleared","challenge":"17-71_xxBxxxAxxxxxB","board":"17-71_AABAAAAAAAAAB_0","won":200}],"clearing_id":"first"}`
const prizes = `{"beaten":["18-71"]}`
const draft = `{"draft":{"a":{"tooth":[2,7]},"b":{"tooth":[7,1]}},"changed_at":1800000000000}`

test "what's saved today opens" {
  tab = open_with(
    [
      ("stacks", stacks),
      ("challenges", challenges),
      ("drops", drops),
      ("prizes", prizes),
      ("bench", draft),
    ],
    bolted_zigzag,
  )
  expect board_shown(tab) == "17-71_BBBBBBABBBBBB_-1" and standing(tab) == "1 drop left"
  expect drops_listed(tab) == ["1 Challenge, 17-71 xxBxxxAxxxxxB BBBBBBABBBBBB middle 58 57.8"]
  tab.click("Yours beaten")
  expect board_shown(tab) == "18-71_BABABABABABAB_1"
  tab.click("Make a pair")
  expect teeth_in(tab, ".editor") == "27-71"
}

// A tab only merges another's save if it would have written the very same text.
test "what's saved today is put back letter for letter, if another tab overwrites it" {
  set_time_limit(60s)
  (name, text, empty) = each(
    ("stacks", stacks, `{"latest_first":[]}`),
    ("challenges", challenges, `{"opened":[]}`),
    ("prizes", prizes, `{"beaten":[]}`),
    ("bench", draft, `{"changed_at":0}`),
  )
  tab = open_with([(name, text)], "/")
  tab.store(:local, "peg-boards.{name}", empty)
  expect tab.stored(:local, "peg-boards.{name}") == text
}

expect json.encode(json.decode<Ledger>(drops)) == drops
