import test_tabs { css, open_tab }
import ../playing { landed, numbers_in, release_and_skip, repeat }

with test_tabs

test "the exact spread lists every pocket, and accounts for every ball" {
  tab = open_tab("/")
  repeat(tab, "BA")
  release_and_skip(tab)
  tab.click("Exact spread")
  lines = tab.texts(css("tbody tr"))
  counts = lines.map(line => numbers_in(line)[1])
  expect counts.size == 14 and counts.sum() == 500 and counts[7..].sum() == landed(tab).1

  // These are 0.3 and 0.7 to the power of 13.
  expect lines[0] == "13 left Lose 0 0.00 0.00001594323%"
  expect lines[13] == "13 right Win {counts[13]} 4.84 0.96889010407%"
}

// These came from a separate program, which added up all 8,192 paths.
test "every line of the exact spread is right, with the chute off the middle" {
  tab = open_tab("/?board=1338-7155_AAB_-1")
  tab.click("Exact spread")
  expect tab.texts(css("tbody tr")) == [
    "13 left Lose 0.05 0.01050197400%",
    "11 left Lose 1.41 0.28188631800%",
    "9 left Lose 3.24 0.64807243200%",
    "7 left Lose 45.88 9.17678916840%",
    "5 left Lose 29.37 5.87375385240%",
    "3 left Lose 162.89 32.57778256040%",
    "1 left Lose 60.90 12.18009873528%",
    "1 right Win 144.28 28.85603912504%",
    "3 right Win 36.60 7.31964897744%",
    "5 right Win 12.71 2.54256224928%",
    "7 right Win 2.49 0.49847543496%",
    "9 right Win 0.16 0.03242720160%",
    "11 right Win 0.01 0.00188939520%",
    "13 right Win 0.00 0.00007257600%",
  ]
}
