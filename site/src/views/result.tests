import random
import test_tabs { BrowserTab, css, open_tab, wait }
import ../playing {
  bolted_zigzag, chance_shown, color_in, drops_listed, landed, release_and_skip, repeat, standing,
}

with test_tabs

test "the forecast follows the stack" {
  tab = open_tab("/")
  expect chance_shown(tab) == "11.6%"
  expect tab.texts(css(".tally")) == ["Expected 442.2 lose 57.8 win", "Landed 0 lose 0 win"]
  expect tab.has_text(css(".remark"), "should lose")
  repeat(tab, "BA")
  expect chance_shown(tab) == "93.8%" and tab.has_text(css(".remark"), "should win")
  won = tab.bounding_boxes(css("i.won"))[0].width / tab.bounding_boxes(css(".bar"))[0].width
  expect 0.93 < won < 0.945
}

test "the balls land over a few seconds, and a second press doesn't start them again" {
  tab = open_tab("/")
  tab.set_frame_rate(10)
  tab.click("Release 500 balls")
  wait(2s)
  expect landed(tab) == (0, 0) and tab.is_visible("There they go…")
  tab.press("enter")
  wait(4s)
  expect 100 < landed(tab).0 + landed(tab).1 < 300
  wait(3s)
  (lost, won) = landed(tab)
  expect lost + won == 500 and 30 < won < 90
  expect tab.has_text(css(".remark"), "The stall wins, as expected") and tab.is_disabled("Skip")
}

test "a hidden tab keeps its balls in the air" {
  tab = open_tab("/")
  tab.click("Release 500 balls")
  wait(100ms)
  tab.hide()
  wait(1m)
  tab.show()
  wait(100ms)
  expect landed(tab) == (0, 0) and tab.is_enabled("Skip")
}

test "someone who wants less motion gets the result at once" {
  tab = open_tab("/")
  tab.set_reduced_motion(true)
  tab.click("Release 500 balls")
  expect landed(tab).0 + landed(tab).1 == 500
}

test "with less motion, a double-click spends one of a challenge's drops" {
  set_time_limit(60s)
  tab = open_tab(bolted_zigzag)
  tab.set_reduced_motion(true)
  tab.click("Release 500 balls")
  wait(each(100ms, 250ms))
  tab.click("Release 500 balls")
  expect standing(tab) == "2 drops left" and drops_listed(tab).size == 1
  wait(1s)
  tab.click("Release 500 balls")
  expect standing(tab) == "1 drop left"
  wait(1s)
  tab.press("enter")
  expect standing(tab) == "Challenge lost." and drops_listed(tab).size == 3
}

// A run is up to three presses in half a second, by the mouse or the keyboard.
test "each run of quick presses is one release, whether or not the balls are seen to fall" {
  set_time_limit(120s)
  (address, is_reduced, seed) =
    each(("/", true, 0), (bolted_zigzag, true, 1), ("/", false, 2), (bolted_zigzag, false, 3))
  var luck = random.new(seed)
  tab = open_tab(address)
  tab.set_frame_rate(10)
  tab.set_reduced_motion(is_reduced)
  for run in 1..=6 {
    for _ in 0..=luck.below(3) {
      if luck.chance(0.5) {
        tab.click("Release 500 balls")
      } else {
        tab.press_in("Release 500 balls", "enter")
      }

      wait(Duration.from_ms(luck.below(251)))
    }

    if not is_reduced { tab.click("Skip") }
    expect drops_listed(tab).size == run

    // However soon it comes, a press isn't the same run's if the player has done something between.
    if luck.chance(0.4) { tab.click("Stack at random") } else if is_reduced { wait(1s) }
  }
}

// Whether a pile of balls reaches 40 pixels above the tray's floor.
fn has_pile(tab: BrowserTab, column: Int) -> Bool {
  [0.0, 1.5, 3.0, 4.5].any(step => color_in(tab, column, 567.0 + step, nudge: step).b > 200)
}

test "the balls pile up on the winning side, and are cleared when the board changes" {
  tab = open_tab("/")
  repeat(tab, "BA")
  release_and_skip(tab)
  wait(50ms)
  expect landed(tab).1 > 440 and tab.has_text(css(".remark"), "You win!")
  expect has_pile(tab, 5) and not has_pile(tab, -5)

  // Asking for the same stack again isn't a change.
  tab.click("Repeat")
  expect has_pile(tab, 5)
  tab.click("Swap panel 1, now B")
  expect landed(tab) == (0, 0) and not has_pile(tab, 5)
}

test "an upset is put down to luck" {
  expect after_drop(:loses, :wins).starts_with("You win, but only by luck")
  expect after_drop(:wins, :loses).starts_with("The stall wins, but only by luck")
}

test "a stack that's exactly even is said to be" {
  tab = open_tab("/?board=1565-51_BA_0")
  expect chance_shown(tab) == "50.0%"
  expect tab.texts(css(".tally"))[0] == "Expected 250.0 lose 250.0 win"
  expect tab.texts(css(".remark")) == ["This stack is exactly even."]
}
