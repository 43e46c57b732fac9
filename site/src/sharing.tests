import test_tabs { css, open_tab, wait }
import ./playing { order_shown, repeat, teeth_in }

with test_tabs

test "a link opens its pair, order and aim, and a reload keeps what has changed since" {
  tab = open_tab("/?board=18-71_AAB_-2")
  expect teeth_in(tab, ".panel-card") == "18-71" and tab.is_visible("Yours")
  expect order_shown(tab) == "AABAABAABAABA" and tab.texts(css(".aimed")) == ["Chute 2 left"]
  tab.click("Swap panel 1, now A")
  wait(1s)
  expect tab.is_focused("Swap panel 1, now B")
  tab.reload()
  expect order_shown(tab) == "BABAABAABAABA"
}

test "a reload keeps a run of quick changes" {
  tab = open_tab("/")
  for row in 1..=6 {
    wait(250ms)
    tab.click("Swap panel {row}, now A")
  }

  tab.reload()
  expect order_shown(tab) == "BBBBBBAAAAAAA"
}

test "the copied link is for the board as it is now" {
  tab = open_tab("/")
  repeat(tab, "BA")
  tab.click("Copy link")
  expect (tab.copied() else "").ends_with("/?board=17-71_BABABABABABAB_0")
}

test "a link can't bring in a pair that fails inspection" {
  tab = open_tab("/?board={each("99-71", "11-22")}_AB_0")
  expect tab.has_text(css(".toast"), "didn't pass inspection")
  expect teeth_in(tab, ".panel-card") == "17-71"
}

test "a damaged link gets a notice and the usual board" {
  tab = open_tab("/?board=17-7")
  expect tab.has_text(css(".toast"), "doesn't describe a board")
  expect order_shown(tab) == "AAAAAAAAAAAAA"
}
