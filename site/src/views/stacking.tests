import test_tabs { open_tab }
import ../playing { order_shown, repeat }

with test_tabs

test "the whole stack can be one kind, a pattern or a jumble" {
  tab = open_tab("/")
  tab.click("All B")
  expect order_shown(tab) == "BBBBBBBBBBBBB"
  repeat(tab, "abb")
  expect order_shown(tab) == "ABBABBABBABBA"
  tab.click("All A")
  expect order_shown(tab) == "AAAAAAAAAAAAA"
  tab.click("Stack at random")
  expect order_shown(tab).has('A') and order_shown(tab).has('B')
}

test "a bad pattern is explained, and leaves the stack alone" {
  tab = open_tab("/")
  repeat(tab, each("", "BAD"))
  expect tab.is_visible("Type 1 to 13 letters, each an A or a B.")
  expect order_shown(tab) == "AAAAAAAAAAAAA"
  tab.type("Pattern", "B")
  expect not tab.is_visible("Type 1 to 13 letters, each an A or a B.")
}
