import test_tabs { css, open_tab }
import ../playing { release_and_skip, teeth_in }

with test_tabs

test "a pair that passes all three checks can be played, and stays on the shelf" {
  tab = open_tab("/")
  tab.click("Make a pair")
  tab.type("A, peg 2", "8")
  expect tab.count(css(".checks .passed")) == 3
  expect tab.texts(css(".checks li"))[1] == "B loses alone. At its best aim, 23.8% win."
  tab.click("Play this pair")
  expect teeth_in(tab, ".panel-card") == "18-71"
  tab.click("Ripsaw")
  tab.click("Yours")
  expect teeth_in(tab, ".panel-card") == "18-71"
}

test "a pair is refused if a panel doesn't lose alone, or if no mixture wins" {
  tab = open_tab("/")
  tab.click("Make a pair")
  tab.type("B, peg 2", "7")
  expect tab.texts(css(".checks li"))[1] == "B doesn't lose alone. At its best aim, 93.8% win."
  expect tab.is_disabled("Play this pair")
  tab.type("B, peg 1", "1")
  expect tab.texts(css(".checks li"))[2] == "No mixture wins. The best reaches 23.8%."
  expect tab.is_disabled("Play this pair")
}

test "a tooth has two to five pegs, and a draft that's left changes nothing" {
  tab = open_tab("/")
  tab.click("Make a pair")
  expect tab.is_disabled("Remove a peg from A")
  for _ in 0..3 { tab.click("Add a peg to A") }
  expect tab.is_disabled("Add a peg to A")
  tab.click("Remove a peg from A")
  expect teeth_in(tab, ".editor") == "1755-71"
  tab.press("escape")
  expect teeth_in(tab, ".panel-card") == "17-71"

  // A pair that the stall already has keeps its own name.
  for label in ["Make a pair", "Cancel", "Make a pair", "Play this pair"] { tab.click(label) }
  expect not tab.is_visible("Yours")
}

test "a stray click outside the workshop doesn't lose the draft" {
  tab = open_tab("/")
  tab.click("Make a pair")
  tab.click("Add a peg to A")
  tab.type("B, peg 1", "9")
  tab.point_at(css("dialog"), -20.0, 50.0)
  tab.pointer_down()
  tab.pointer_up()
  expect tab.count(css(".editor")) == 0
  tab.click("Make a pair")
  expect teeth_in(tab, ".editor") == "175-91"
}

test "restacking an earlier home-made pair puts it back on the shelf" {
  tab = open_tab("/")
  for peg in ["A, peg 2", "B, peg 1"] {
    tab.click("Make a pair")
    tab.type(peg, "8")
    tab.click("Play this pair")
    release_and_skip(tab)
  }

  for label in ["Your drops", "Restack drop 1", "Zigzag", "Yours"] { tab.click(label) }
  expect tab.texts(css("tbody tr")).map(line => line.first_bytes(14))
    == ["2 Yours, 18-81", "1 Yours, 18-71"]
  expect teeth_in(tab, ".panel-card") == "18-71"
}

test "a home-made pair outlasts a reload on another pair's board" {
  tab = open_tab("/")
  tab.click("Make a pair")
  tab.type("A, peg 2", "8")
  tab.click("Play this pair")
  tab.click("Ripsaw")
  tab.reload()
  tab.click("Yours")
  expect teeth_in(tab, ".panel-card") == "18-71"
}

test "making a second pair doesn't lose the first" {
  tab = open_tab("/")
  for peg in ["A, peg 2", "B, peg 1"] {
    tab.click("Make a pair")
    tab.type(peg, "8")
    tab.click("Play this pair")
  }

  expect tab.value("Your pairs") == "18-81"
  tab.type("Your pairs", "18-71")
  expect teeth_in(tab, ".panel-card") == "18-71"
}

// These came from a separate program.
test "the workshop quotes the draft's own figures, and the stall then quotes the same" {
  tab = open_tab("/")
  tab.click("Make a pair")
  tab.type("A, peg 2", "8")
  expect tab.texts(css(".checks li")) == [
    "A loses alone. At its best aim, 41.5% win.",
    "B loses alone. At its best aim, 23.8% win.",
    "A mixture wins. The best reaches 97.8%.",
  ]
  tab.click("Play this pair")
  expect tab.is_visible("Only 9,845 of 40,960 set-ups win. The best reaches 97.8%.")
}

test "two tabs share a draft, and Cancel in either drops it" {
  first = open_tab("/")
  first.click("Make a pair")
  first.type("A, peg 1", "7")
  expect first.texts(css(".checks li")) == [
    "A doesn't lose alone. At its best aim, 93.8% win.",
    "B loses alone. At its best aim, 23.8% win.",
    "Mixtures are tried once both panels lose.",
  ]
  first.press("escape")
  second = open_tab("/")
  second.click("Make a pair")
  expect teeth_in(second, ".editor") == "77-71"
  second.click("Cancel")
  first.click("Make a pair")
  expect teeth_in(first, ".editor") == "17-71"
}
