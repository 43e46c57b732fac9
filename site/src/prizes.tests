import test_tabs { css, open_tab, role }
import ./playing { landed, release_and_skip, repeat }

with test_tabs

test "a pair gets its star when a winning stack has landed, and keeps it" {
  tab = open_tab("/")
  release_and_skip(tab)
  repeat(tab, "BA")
  tab.click("Release 500 balls")
  expect tab.count(css(".star")) == 0 and tab.count(css(".confetti")) == 0
  tab.click("Skip")
  expect tab.count(css(".star")) == 1 and tab.count(css(".confetti")) == 1
  tab.reload()
  expect tab.texts(css("[role=tab]:has(.star)")) == ["Zigzag beaten"]
}

test "a lucky drop earns no star" {
  tab = open_tab("/")
  tab.click("Two-Step")
  repeat(tab, "BBBABAABBBBAB")
  expect tab.texts(css(".chance b")) == ["49.9%"]
  for _ in 0..30 {
    release_and_skip(tab)
    if landed(tab).1 > 250 { break }
  }

  expect tab.has_text(css(".remark"), "You win, but only by luck")
  expect tab.count(css(".star")) == 0
}
