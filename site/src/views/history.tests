import test_tabs { css, open_tab, role, wait }
import ../playing {
  board_shown, chance_shown, drop_and_count, drops_listed, landed, numbers_in, order_shown,
  release_and_skip, repeat,
}

with test_tabs

test "each drop is noted once, and can be stacked again" {
  tab = open_tab("/")
  tab.click("Your drops")
  expect tab.is_visible("Release some balls, and they'll be noted here.")
  repeat(tab, "AB")
  tab.click("Aim left")
  won = drop_and_count(tab)
  tab.click("Ripsaw")
  expect tab.texts(css("tbody tr")) == ["1 Zigzag ABABABABABABA 1 left {won} 468.8 Restack"]
  tab.click("Restack drop 1")
  expect order_shown(tab) == "ABABABABABABA" and chance_shown(tab) == "93.8%"
}

test "balls that are in the air when the board changes finish on the old one" {
  tab = open_tab("/")
  repeat(tab, "BA")
  tab.click("Release 500 balls")
  wait(300ms)
  tab.click(each("All A", "Aim left", "Misfits"))
  tab.click("Your drops")
  [line] = tab.texts(css("tbody tr")) else panic("there should be one drop")
  expect line.starts_with("1 Zigzag BABABABABABAB middle") and numbers_in(line)[1] > 440
}

test "drops are noted once each, whether they run out, are skipped or are cut short" {
  tab = open_tab("/")
  tab.set_frame_rate(10)
  tab.click("Your drops")
  tab.click("Release 500 balls")
  wait(4s)
  expect tab.is_visible("Release some balls, and they'll be noted here.")
  wait(5s)
  (_, first) = landed(tab)

  // Frames are still on their way when each of these presses comes.
  tab.click("Release 500 balls")
  wait(300ms)
  tab.click("Skip")
  (_, second) = landed(tab)
  tab.click("Release 500 balls")
  wait(300ms)
  expect landed(tab) == (0, 0)
  tab.click("All B")
  wait(1s)
  lines = tab.texts(css("tbody tr")).map(line => numbers_in(line))
  expect lines[0][0] == 3 and lines[1..] == [[2, second], [1, first]]
}

test "drops are sorted by what was expected, and each line still restacks its own" {
  tab = open_tab("/")
  repeat(tab, "BA")
  release_and_skip(tab)
  tab.click("All A")
  release_and_skip(tab)
  tab.click("Ripsaw")
  tab.click("All B")
  release_and_skip(tab)
  tab.click("Your drops")
  tab.click(role(:button, "Expected"))
  lines = drops_listed(tab)
  expect lines.map(line => numbers_in(line)[0]) == [2, 3, 1]
  expect lines.map(line => line.cut_last(' ').1 else "") == ["57.8", "219.9", "468.8"]
  tab.click(css("tbody tr:first-child button"))
  expect board_shown(tab) == "17-71_AAAAAAAAAAAAA_0" and chance_shown(tab) == "11.6%"
}
