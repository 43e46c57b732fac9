import test_tabs { css, open_tab, wait }
import ../playing { board_shown, chance_shown, landed, next_visit, order_shown, repeat, teeth_in }

with test_tabs

test "each pair posts its odds, and how its panels do alone" {
  tab = open_tab("/")
  expect teeth_in(tab, ".panel-card") == "17-71"
  tab.click("Ripsaw")
  expect teeth_in(tab, ".panel-card") == "1338-7155"
  expect tab.texts(css(".panel-card small"))
    == ["Alone, at most 41.6% win", "Alone, at most 44.0% win"]
}

test "it takes no mouse to learn that the posted pegs repeat" {
  expect open_tab("/").has_text(css(".posted"), "pegs repeat along")
}

test "another pair starts afresh, even in the middle of a drop" {
  tab = open_tab("/")
  repeat(tab, "BA")
  tab.click("Zigzag")
  expect order_shown(tab) == "BABABABABABAB"
  tab.click("Release 500 balls")
  wait(200ms)
  tab.click("Two-Step")
  expect order_shown(tab) == "AAAAAAAAAAAAA" and tab.is_disabled("Skip") and landed(tab) == (0, 0)
  repeat(tab, "BBAA")
  tab.click("Aim left")
  expect chance_shown(tab) == "59.9%"
}

test "a stack is still there after a look at another pair" {
  tab = open_tab("/")
  repeat(tab, "BBABAAB")
  tab.click("Aim right")
  tab.press_in("Zigzag", "right")
  tab.press("left")
  expect order_shown(tab) == "BBABAABBBABAA" and tab.texts(css(".aimed")) == ["Chute 1 right"]
}

test "Yours opens on the pair that was chosen last, and lists them all by their pegs" {
  tab = open_tab("/?board=3715-327_BA_0")
  tab.visit("/?board=16-51_A_0")
  tab.visit("/?board=18-71_BA_0")
  tab.type("Your pairs", "3715-327")
  tab.click("Ripsaw")
  next = next_visit([tab])
  next.click("Yours")
  expect board_shown(next) == "3715-327_BABABABABABAB_0" and chance_shown(next) == "38.1%"
  expect next.texts(css(".posted option")) == ["16-51", "18-71", "3715-327"]
}
