import test_tabs { css, open_tab }
import ../playing { repeat }

with test_tabs

test "the explanation compares the stack with each panel alone" {
  tab = open_tab("/")
  expect tab.has_text(css(".diagnosis"), "all one panel")
  repeat(tab, "AB")
  expect tab.has_text(css(".diagnosis"), "too many balls to stingy pegs")
  tab.click("Aim right")
  expect tab.has_text(css(".diagnosis"), "makes that reversal")

  // From here, A alone gives a ball seven 7s and six 1s, and B alone gives it the opposite.
  expect tab.texts(css(".diet p")) == [
    "A alone 42.3% of bounces go right",
    "B alone 37.7% of bounces go right",
    "Your stack 70.0% of bounces go right",
  ]
  expect tab.texts(css(".moods .generous")) == ["54% generous", "46% generous", "100% generous"]
}

test "the close-up shows where the balls arrive, and what each panel would do with them" {
  tab = open_tab("/")
  tab.click("Swap panel 3, now A")
  tab.click("Look at row 3")

  // The balls have met a 1 and then a 7.
  expect tab.texts(css(".crowd small")) == ["27%", "66%", "7%"]
  expect tab.has_text(css(".close-up"), "Where the A above leaves")
  expect tab.texts(css(".choice .peg")).join("") == "111777"
  expect tab.texts(css(".choice p")) == ["A would send 10.0% right", "Your B sends 70.0% right"]
  tab.click("Look at row 1")
  expect tab.has_text(css(".close-up"), "Where the chute leaves")
}

test "the chart's solid bars are the panels that were stacked" {
  tab = open_tab("/")
  tab.click("Swap panel 3, now A")
  bars = tab.bounding_boxes(css(".bars .stacked"))
  expect bars.map(bar => (bar.height / 19.0).to_fixed(0)).join("") == "1777171717171"
}

// A separate program has the first at 55.2% with a drift of -0.12, and the second at 43.4% with
// 0.04.
test "the explanation tells winning from drifting right" {
  tab = open_tab("/?board=1763-6317_BBBAABBAABBAB_0")
  expect tab.has_text(css(".diagnosis"), "wins without drifting right")
  tab.visit("/?board=1763-6317_ABBAABBAABBAB_-2")
  expect tab.has_text(css(".diagnosis"), "Your stack is close")
}

test "a stack that meets only fair pegs isn't blamed on stingy ones" {
  tab = open_tab("/?board=1565-51_BA_0")
  expect tab.texts(css(".moods"))[2] == "100% fair"
  expect tab.has_text(css(".diagnosis"), "exactly even")
}

// By a separate program, only 31% of the first's balls end in the two pockets past the line, and
// the second wins just 39.5%.
test "the explanation doesn't put the balls nearer the line than they are" {
  tab = open_tab("/?board=1557-55417_ABABAAABABABB_1")
  expect tab.has_text(css(".diagnosis"), "on average the losers fall further")
  tab.visit("/?board=1338-7155_ABBBABABABAAA_1")
  expect tab.has_text(css(".diagnosis"), "drifts right, and still loses")
}
