import test_tabs { css, open_tab, role, wait }
import ../playing {
  board_shown, chance_shown, drop_and_count, drops_listed, landed, numbers_in, order_shown,
  release_and_skip, repeat,
}

with test_tabs

test "the exact spread lists every pocket, and accounts for every ball" {
  tab = open_tab("/")
  repeat(tab, "BA")
  release_and_skip(tab)
  tab.click("Exact spread")
  lines = tab.texts(css("tbody tr"))
  counts = lines.map(line => numbers_in(line)[1])
  expect counts.size == 14 and counts.sum() == 500 and counts[7..].sum() == landed(tab).1

  // These are 0.3 and 0.7 to the power of 13.
  expect lines[0] == "13 left Lose 0 0.00 0.00001594323%"
  expect lines[13] == "13 right Win {counts[13]} 4.84 0.96889010407%"
}

test "each drop is noted once, and can be stacked again" {
  tab = open_tab("/")
  tab.click("Your drops")
  expect tab.is_visible("Release some balls, and they'll be noted here.")
  repeat(tab, "AB")
  tab.click("Aim left")
  won = drop_and_count(tab)
  tab.click("Ripsaw")
  expect tab.texts(css("tbody tr")) == ["1 Zigzag ABABABABABABA 1 left {won} 468.8 Restack"]
  tab.click("Restack drop 1")
  expect order_shown(tab) == "ABABABABABABA" and chance_shown(tab) == "93.8%"
}

test "balls that are in the air when the board changes finish on the old one" {
  tab = open_tab("/")
  repeat(tab, "BA")
  tab.click("Release 500 balls")
  wait(300ms)
  tab.click(each("All A", "Aim left", "Misfits"))
  tab.click("Your drops")
  [line] = tab.texts(css("tbody tr")) else panic("there should be one drop")
  expect line.starts_with("1 Zigzag BABABABABABAB middle") and numbers_in(line)[1] > 440
}

test "drops are noted once each, whether they run out, are skipped or are cut short" {
  tab = open_tab("/")
  tab.set_frame_rate(10)
  tab.click("Your drops")
  tab.click("Release 500 balls")
  wait(4s)
  expect tab.is_visible("Release some balls, and they'll be noted here.")
  wait(5s)
  (_, first) = landed(tab)

  // Frames are still on their way when each of these presses comes.
  tab.click("Release 500 balls")
  wait(300ms)
  tab.click("Skip")
  (_, second) = landed(tab)
  tab.click("Release 500 balls")
  wait(300ms)
  expect landed(tab) == (0, 0)
  tab.click("All B")
  wait(1s)
  lines = tab.texts(css("tbody tr")).map(line => numbers_in(line))
  expect lines[0][0] == 3 and lines[1..] == [[2, second], [1, first]]
}

// These came from a separate program, which added up all 8,192 paths.
test "every line of the exact spread is right, with the chute off the middle" {
  tab = open_tab("/?board=1338-7155_AAB_-1")
  tab.click("Exact spread")
  expect tab.texts(css("tbody tr")) == [
    "13 left Lose 0.05 0.01050197400%",
    "11 left Lose 1.41 0.28188631800%",
    "9 left Lose 3.24 0.64807243200%",
    "7 left Lose 45.88 9.17678916840%",
    "5 left Lose 29.37 5.87375385240%",
    "3 left Lose 162.89 32.57778256040%",
    "1 left Lose 60.90 12.18009873528%",
    "1 right Win 144.28 28.85603912504%",
    "3 right Win 36.60 7.31964897744%",
    "5 right Win 12.71 2.54256224928%",
    "7 right Win 2.49 0.49847543496%",
    "9 right Win 0.16 0.03242720160%",
    "11 right Win 0.01 0.00188939520%",
    "13 right Win 0.00 0.00007257600%",
  ]
}

test "drops are sorted by what was expected, and each line still restacks its own" {
  tab = open_tab("/")
  repeat(tab, "BA")
  release_and_skip(tab)
  tab.click("All A")
  release_and_skip(tab)
  tab.click("Ripsaw")
  tab.click("All B")
  release_and_skip(tab)
  tab.click("Your drops")
  tab.click(role(:button, "Expected"))
  lines = drops_listed(tab)
  expect lines.map(line => numbers_in(line)[0]) == [2, 3, 1]
  expect lines.map(line => line.cut_last(' ').1 else "") == ["57.8", "219.9", "468.8"]
  tab.click(css("tbody tr:first-child button"))
  expect board_shown(tab) == "17-71_AAAAAAAAAAAAA_0" and chance_shown(tab) == "11.6%"
}
