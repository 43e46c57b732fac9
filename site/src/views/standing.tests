// What a challenge hides, and when it shows it.
import test_tabs { BrowserTab, css, open_blank_tab, open_tab, role, wait }
import ../playing {
  bolted_zigzag, challenge_drops_listed, chance_shown, color_in, drops_listed, expected_color,
  landed, release_and_skip, repeat, standing,
}

with test_tabs

// All that the page says under each topic, to the eye or to a screen reader.
fn everything(tab: BrowserTab) -> Text {
  var said = ""
  for topic in ["Why it works", "Exact spread", "Your drops", "Your challenges"] {
    tab.click(role(:tab, topic))
    said.add(tab.screen())
  }

  said
}

// Whether there's a gold mark anywhere in the pocket just left of the middle.
fn has_mark(tab: BrowserTab) -> Bool {
  wait(50ms)
  List
    .filled_by(42, step => 482.0 + 3.0 * F64(step))
    .any(y => color_in(tab, -1, y) == expected_color)
}

test "a set-up's forecast is hidden until a drop on it has landed" {
  set_time_limit(120s)
  tab = open_tab(bolted_zigzag)
  before = everything(tab)
  expect not before.contains("39.9%") and not before.contains("199.3") and not has_mark(tab)
  release_and_skip(tab)
  expect chance_shown(tab) == "39.9%" and tab.has_text(css(".tally"), "199.3") and has_mark(tab)
  expect standing(tab) == "2 drops left"
  expect challenge_drops_listed(tab) == ["AABAAAAAAAAAB middle: {landed(tab).1} won, 39.9% chance"]
  after = everything(tab)
  expect after.contains("Row by row") and after.contains("Exact chance")
  tab.click("Aim right")
  expect chance_shown(tab) == "?" and not everything(tab).contains("4.7%")
  tab.click("Undo")
  expect chance_shown(tab) == "39.9%" and standing(tab) == "2 drops left"
}

// These have 0.1%, 56.4% and 89.0%. Apart from their letters, nothing may tell them apart.
test "the page says the same of a hidden set-up that loses, one that wins, and the best" {
  tab = open_tab(bolted_zigzag)
  var readings = Set<Text>()
  for pattern in ["AB", "BAAAAAAAAAAAA", "BA"] {
    repeat(tab, pattern)
    readings.add(everything(tab).replace("A", "").replace("B", ""))
    expect tab.count(css(".wins, .loses")) == 0
  }

  expect readings.size == 1
  tab.click("Zigzag")
  expect tab.count(css(".wins, .loses")) == 1
}

test "a drop on the same set-up, made outside the challenge, doesn't show its forecast" {
  tab = open_tab(each("/?board=17-71_AABAAAAAAAAAB_0", "/?challenge=17-71_xxBxxxxxxxxxB"))
  release_and_skip(tab)
  expect drops_listed(tab)[0].ends_with(" 199.3")
  tab.visit(bolted_zigzag)
  expect chance_shown(tab) == "?" and standing(tab) == "3 drops left"
  expect drops_listed(tab)[0].ends_with(" hidden") and not everything(tab).contains("199.3")
  tab.click("Zigzag")
  expect drops_listed(tab)[0].ends_with(" 199.3")
}

test "a challenge's link doesn't show its pair's forecast for a moment as it opens" {
  tab = open_blank_tab()
  always(() => not tab.screen().contains("chance that a ball wins"), () => tab.visit(bolted_zigzag))
  expect chance_shown(tab) == "?"
}

test "a challenge says what's hidden, how each drop went, and when it's won" {
  tab = open_tab(bolted_zigzag)
  expect tab.texts(css(".remark")) == ["You'll see it once a drop on this set-up has landed."]
  expect tab.texts(css(".topic"))
    == ["This is hidden until a drop on this set-up has landed, or the challenge is decided."]
  repeat(tab, "AB")
  release_and_skip(tab)
  expect chance_shown(tab) == "0.1%"
  expect tab.texts(css(".remark")) == ["The stall wins, as expected."]
  repeat(tab, "BA")
  release_and_skip(tab)
  expect tab.texts(css(".remark")) == ["Most balls won, as expected."]
  expect tab.texts(css(".standing p"))
    == ["Challenge won in 2. Drops are now free, and nothing is hidden."]
}
