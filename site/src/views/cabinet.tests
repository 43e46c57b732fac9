import test_tabs { TestColor, css, open_tab, wait }
import ../playing {
  bolted_zigzag, color_in, drag_panel, expected_color, generous_color, middle_of, order_shown,
  peg_color, repeat, stingy_color,
}

with test_tabs

test "a panel is swapped by its tab, or by a click on its pegs" {
  tab = open_tab("/")
  wait(50ms)
  expect peg_color(tab, 1, 1) == generous_color
  tab.click("Swap panel 2, now A")
  expect order_shown(tab) == "ABAAAAAAAAAAA" and peg_color(tab, 1, 1) == stingy_color

  // The last tab is level with the last row, and a click in the tray swaps nothing.
  last_tab = tab.bounding_box("Swap panel 13, now A")
  top = last_tab.y - tab.bounding_box(css("canvas")).y
  for (y, order) in [
    (top, "ABAAAAAAAAAAB"),
    (top + 60.0, "ABAAAAAAAAAAB"),
    (top + last_tab.height, "ABAAAAAAAAAAA"),
  ] {
    tab.point_at(css("canvas"), 40.0, y)
    tab.pointer_down()
    tab.pointer_up()
    expect order_shown(tab) == order
  }
}

test "a panel is dragged to a new place, unless Escape puts it back" {
  tab = open_tab("/")
  repeat(tab, "BAAAAAAAAAAAB")
  is_canceled = each(false, true)
  drag_panel(tab, 1, 4, is_canceled: is_canceled)
  expect order_shown(tab) == if is_canceled { "BAAAAAAAAAAAB" } else { "AAABAAAAAAAAB" }
}

test "the chute moves by its arrows, by the keys and by dragging, and stops at the ends" {
  tab = open_tab("/")
  tab.click("Aim left")
  tab.click("Aim left")
  expect tab.texts(css(".aimed")) == ["Chute 2 left"] and tab.is_disabled("Aim left")
  tab.press_in("Chute", "right")
  expect tab.texts(css(".aimed")) == ["Chute 1 left"]
  tab.point_at("Chute", 52.0, 20.0)
  tab.pointer_down()
  tab.point_at("Chute", 400.0, 20.0)
  tab.pointer_up()
  expect tab.texts(css(".aimed")) == ["Chute 2 right"] and tab.is_disabled("Aim right")
}

test "the pegs and the expected spread follow the chute" {
  tab = open_tab("/")
  tab.click("Aim right")
  wait(50ms)
  expect peg_color(tab, 0, 1) == generous_color and peg_color(tab, 1, 2) == stingy_color

  // The tray's floor is at 607, and a ball adds 0.8 pixels to a pile.
  for (column, balls) in [(-4, 78.8), (0, 133.8), (2, 83.0), (4, 29.2)] {
    expect color_in(tab, column, 607.0 - 0.8 * balls) == expected_color
  }
}

test "a bolted row can't be clicked or dragged, and a free one is dragged past it" {
  tab = open_tab(bolted_zigzag)
  for target in [".rack", "canvas"] {
    tab.point_at(css(target), 45.0, middle_of(3))
    tab.pointer_down()
    tab.pointer_up()
  }

  drag_panel(tab, 3, 5)
  expect order_shown(tab) == "AABAAAAAAAAAB" and tab.is_disabled("Undo")
  repeat(tab, "AB")
  drag_panel(tab, 1, 8)
  expect order_shown(tab) == "BBBABBAAABABB"
  drag_panel(tab, 12, 4)
  expect order_shown(tab) == "BBBBABABAABAB"
  tab.click("Swap panel 8, now B")
  expect order_shown(tab) == "BBBBABAAAABAB"
}

test "a dragged panel lands on the free row that it's let go over" {
  set_time_limit(120s)
  tab = open_tab("/?challenge=17-71_xAAAxxAAxAxxx")
  tab.click("Swap panel 1, now A")
  var from = 1
  for to in [5, 9, 6, 13, 9, 11, 5, 1] {
    drag_panel(tab, from, to)
    expect order_shown(tab).find('B') == to - 1
    from = to
  }
}

test "the keys move a panel past a bolt" {
  tab = open_tab(bolted_zigzag)
  tab.click("Swap panel 2, now A")
  tab.press_in("Move Panel 2", "space")
  tab.press("down")
  tab.press("space")
  expect order_shown(tab) == "AABBAAAAAAAAB" and tab.is_focused("Move Panel 4")
}

test "each bolted row has a bolt, and every tab is level with its row" {
  rows = each("xxBxxxAxxxxxB", "AAxxxBBBxxxxx")
  tab = open_tab("/?challenge=17-71_{rows}")
  wait(50ms)
  top = tab.bounding_box(css("canvas")).y
  steel = TestColor { r: 0xaa, g: 0xb4, b: 0xc4, a: 255 }
  for row in 1..=13 {
    is_free = rows[row - 1] == 'x'
    label = if is_free {
      "Swap panel {row}, now A"
    } else {
      "Panel {row}, bolted to {rows[row - 1..row]}"
    }

    box = tab.bounding_box(css("[aria-label='{label}']"))
    expect (box.y + box.height / 2.0 - top - middle_of(row)).abs() < 1.0
    expect (tab.color_at(css("canvas"), 10.0, middle_of(row) - 4.0) != steel) == is_free
  }

  tab.click("Zigzag")
  expect tab.count(css(".bolted")) == 0 and order_shown(tab) == "AAAAAAAAAAAAA"
  expect tab.color_at(css("canvas"), 10.0, middle_of(7) - 4.0) != steel
}
