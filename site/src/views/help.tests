import test_tabs { css, open_tab }
import ../playing { chance_shown, order_shown, repeat }

with test_tabs

test "a hint swaps one panel or aims the chute" {
  tab = open_tab("/")
  repeat(tab, "BABABABBBABAB")
  tab.click("Take a hint")
  expect order_shown(tab) == "BABABABABABAB" and tab.is_disabled("Take a hint")
  repeat(tab, "AB")
  tab.click("Take a hint")
  expect order_shown(tab) == "ABABABABABABA" and tab.texts(css(".aimed")) == ["Chute 1 left"]
}

test "the best stack is as good as the page promised" {
  tab = open_tab("/")
  tab.click("Misfits")
  expect tab.is_visible("Only 269 of 40,960 set-ups win. The best reaches 61.9%.")
  tab.click("Show the best")
  expect order_shown(tab) == "AABABABABABAA" and chance_shown(tab) == "61.9%"
  expect tab.has_text(css(".help"), "None beats this one.")
}
