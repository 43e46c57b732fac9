import test_tabs { css, open_tab, wait }
import ../playing {
  color_in, expected_color, generous_color, stingy_color, order_shown, peg_color, repeat,
}

with test_tabs

test "a panel is swapped by its tab, or by a click on its pegs" {
  tab = open_tab("/")
  wait(50ms)
  expect peg_color(tab, 1, 1) == generous_color
  tab.click("Swap panel 2, now A")
  expect order_shown(tab) == "ABAAAAAAAAAAA" and peg_color(tab, 1, 1) == stingy_color

  // The last tab is level with the last row, and a click in the tray swaps nothing.
  last_tab = tab.bounding_box("Swap panel 13, now A")
  top = last_tab.y - tab.bounding_box(css("canvas")).y
  for (y, order) in [
    (top, "ABAAAAAAAAAAB"),
    (top + 60.0, "ABAAAAAAAAAAB"),
    (top + last_tab.height, "ABAAAAAAAAAAA"),
  ] {
    tab.point_at(css("canvas"), 40.0, y)
    tab.pointer_down()
    tab.pointer_up()
    expect order_shown(tab) == order
  }
}

test "a panel is dragged to a new place, unless Escape puts it back" {
  tab = open_tab("/")
  repeat(tab, "BAAAAAAAAAAAB")
  is_canceled = each(false, true)
  tab.point_at(css(".rack"), 45.0, 80.0)
  tab.pointer_down()
  for y in [100.0, 150.0, 180.0] {
    tab.point_at(css(".rack"), 45.0, y)
    wait(300ms)
  }

  if is_canceled { tab.press("escape") }
  tab.pointer_up()
  wait(500ms)
  expect order_shown(tab) == if is_canceled { "BAAAAAAAAAAAB" } else { "AAABAAAAAAAAB" }
}

test "the chute moves by its arrows, by the keys and by dragging, and stops at the ends" {
  tab = open_tab("/")
  tab.click("Aim left")
  tab.click("Aim left")
  expect tab.texts(css(".aimed")) == ["Chute 2 left"] and tab.is_disabled("Aim left")
  tab.press_in("Chute", "right")
  expect tab.texts(css(".aimed")) == ["Chute 1 left"]
  tab.point_at("Chute", 52.0, 20.0)
  tab.pointer_down()
  tab.point_at("Chute", 400.0, 20.0)
  tab.pointer_up()
  expect tab.texts(css(".aimed")) == ["Chute 2 right"] and tab.is_disabled("Aim right")
}

test "the pegs and the expected spread follow the chute" {
  tab = open_tab("/")
  tab.click("Aim right")
  wait(50ms)
  expect peg_color(tab, 0, 1) == generous_color and peg_color(tab, 1, 2) == stingy_color

  // The tray's floor is at 607, and a ball adds 0.8 pixels to a pile.
  for (column, balls) in [(-4, 78.8), (0, 133.8), (2, 83.0), (4, 29.2)] {
    expect color_in(tab, column, 607.0 - 0.8 * balls) == expected_color
  }
}
