import test_tabs { BrowserTab, css, open_tab, wait }
import ../helpers { stacked, zigzag }
import ../playing { color_in, generous_color, numbers_in, release_and_skip, stingy_color }

test "each bin's sign gives its chance, and then its count" {
  board = stacked(zigzag, "BA")
  expect Bin.all.map(bin => sign(board, bin, none)) == ["LOSE  6.2%", "WIN  93.8%"]
  var cascade = Cascade(board, 1)
  expect left_in_chute(none, 9.0) == 500 and left_in_chute(cascade, 0.0) == 499
  cascade.land(500)
  expect sign(board, :winning, cascade) == "WIN  {cascade.won}" and left_in_chute(cascade, 0.0) == 0
}

test "the losing bin is on the left" with test_tabs {
  tab = open_tab("/")
  wait(50ms)
  expect color_in(tab, -13, 660.0) == stingy_color and color_in(tab, 13, 660.0) == generous_color
}

test "a sawtooth peaks at its generous pegs, in its panel's color" with test_tabs {
  tab = open_tab("/")
  wait(50ms)
  expect color_in(tab, 9, 87.0).r > 70 and color_in(tab, 10, 87.0).r < 50
  tab.click("All B")
  expect color_in(tab, 10, 87.0).b > 90 and color_in(tab, 9, 87.0).b < 70
}

test "a stream is widest on the side that its peg favors" with test_tabs {
  tab = open_tab("/")
  wait(50ms)

  // These points are three pixels from the middle of each stream that leaves the first peg.
  expect color_in(tab, 0, 67.0, nudge: -14.5).g > 120 and color_in(tab, 0, 67.0, nudge: 14.5).g < 60
}

fn has_ball_under_chute(tab: BrowserTab) -> Bool {
  [-2.0, 0.0, 2.0].any(
    nudge => [52.0, 55.0, 58.0].any(y => color_in(tab, 0, y, nudge: nudge).b > 200)
  )
}

test "balls are seen to leave the chute" with test_tabs {
  tab = open_tab("/")
  tab.set_frame_rate(10)
  wait(200ms)
  expect not has_ball_under_chute(tab)
  tab.click("Release 500 balls")
  wait(2s)
  expect has_ball_under_chute(tab)
}

// How many of the 81 pixels around a point are dark.
fn dark_pixels(tab: BrowserTab, column: Int, y: F64) -> Int {
  var count = 0
  for down in -4..=4 {
    for across in -4..=4 {
      color = color_in(tab, column, y + F64(down), nudge: F64(across))
      if max(color.r, color.g) < 130 { count += 1 }
    }
  }

  count
}

// lettering.tests reads what the figures say, but its fake can't show that they're really painted,
// or that nothing is then painted over them.
test "every kind of figure can be seen" with test_tabs {
  set_time_limit(120s)
  tab = open_tab("/?board=1338-7155_AAB_-1")
  release_and_skip(tab)
  wait(50ms)

  // These are the chute, the first peg, a pocket's two figures, and the two signs.
  for (column, y) in [(-1, 20.0), (-1, 81.0), (-4, 620.0), (-4, 636.0), (-8, 661.5), (6, 661.5)] {
    expect 8 <= dark_pixels(tab, column, y) <= 73
  }

  // The first peg's 8 takes more ink than the 1 below it.
  expect dark_pixels(tab, -1, 81.0) > dark_pixels(tab, 0, 112.0) > 0
}

// Whether there's a ball in this column, within eight pixels below `y`.
fn has_ball_below(tab: BrowserTab, column: Int, y: F64) -> Bool {
  [0.0, 2.0, 4.0, 6.0, 8.0].any(
    down => [0.0, 2.5].any(nudge => color_in(tab, column, y + down, nudge: nudge).b > 180)
  )
}

test "each pile stands in its own pocket, as high as its count" with test_tabs {
  tab = open_tab("/?board=1557-55417_AABABABABABAA_2")
  release_and_skip(tab)
  tab.click("Exact spread")
  counts = tab.texts(css("tbody tr")).map(line => numbers_in(line)[1])
  expect counts.sum() == 500

  // The tray's floor is at 607, and 120 pixels hold 150 balls, or the tallest pile.
  pixels_per_ball = 120.0 / F64(max(150, counts.max() else 0))
  for pocket, count in counts {
    (column, top) = (2 * pocket - 11, 607.0 - pixels_per_ball * F64(count))
    expect not has_ball_below(tab, column, top - 15.0)

    // A pile of a few balls may not reach the middle of its pocket.
    if count >= 20 { expect has_ball_below(tab, column, top + 2.0) }
  }
}
