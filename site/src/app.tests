import test_tabs { css, open_tab, wait }
import ./playing { board_shown, chance_shown, release_and_skip, repeat, starred }

with test_tabs

const controls = `:is(button, input, select):enabled:not([tabindex="-1"])`

test "the example in README.md wins a drop" {
  tab = open_tab("/")
  tab.set_frame_rate(10)
  expect board_shown(tab) == "17-71_AAAAAAAAAAAAA_0" and chance_shown(tab) == "11.6%"
  repeat(tab, "BA")
  expect chance_shown(tab) == "93.8%" and tab.texts(css(".tally"))[0].ends_with(" 468.8 win")
  tab.click("Release 500 balls")
  wait(8500ms)
  expect tab.is_visible("You win! Two losers have made a winner.") and starred(tab) == ["Zigzag"]
}

test "the page fits a phone, with the longest teeth and every topic" {
  set_time_limit(120s)
  tab = open_tab("/?board=14557-45571_BA_-2")
  tab.resize(each(320, 390), 800)
  release_and_skip(tab)
  for label in ["Look at row 13", "Exact spread", "Your drops", "Make a pair"] {
    tab.click(label)
    expect not tab.overflows_horizontally(css("html"))
  }

  expect not tab.overflows_horizontally(css("dialog"))
}

test "a challenge fits a phone, with every tab in sight" {
  set_time_limit(120s)
  tab = open_tab("/?board=14557-45571_BA_-2")
  tab.visit("/?challenge=14557-45571_xxxxxxxxxxxxB")
  tab.resize(each(320, 390), 800)
  release_and_skip(tab)
  for label in ["Your drops", "Your challenges"] {
    tab.click(label)
    expect not tab.overflows_horizontally(css("html"))
  }

  expect tab.is_visible("Yours") and tab.is_visible("Challenge")
  for list in ["Pairs of panels", "Details"] {
    expect not tab.overflows_horizontally(css("[role=tablist][aria-label='{list}']"))
  }
}

test "on a phone the button is on the first screen, and brings the tray into view" {
  tab = open_tab("/")
  tab.resize(390, 800)
  expect tab.bounding_box("Release 500 balls").y < 760.0
  tab.click("Release 500 balls")
  wait(1s)
  canvas = tab.bounding_box(css("canvas"))
  expect 0.0 <= canvas.y and canvas.y + canvas.height <= tab.bounding_box("Release 500 balls").y
}

test "on a phone, a challenge's outcome is in sight when the last ball lands" {
  tab = open_tab("/?challenge=17-71_xxBxxxAxxxxxB")
  tab.resize(320, 800)
  repeat(tab, "BA")
  expect tab.texts(css(".corner")) == ["3 drops left"]
  release_and_skip(tab)
  wait(1s)
  expect tab.texts(css(".corner")) == ["won in 1"]
  corner = tab.bounding_box(css(".corner"))
  expect 0.0 <= corner.y and corner.y + corner.height <= tab.bounding_box(css(".release")).y
}

test "in a narrow window, the button's bar doesn't hide the panel that the keyboard is on" {
  tab = open_tab("/")
  tab.resize(900, 700)
  for _ in 0..22 { tab.press("tab") }
  expect tab.is_focused("Swap panel 10, now A")
  expect not tab.bounding_box(css(":focus")).overlaps(tab.bounding_box(css(".release")))
}

test "Tab reaches every control, and each can be seen when it does" {
  set_time_limit(120s)
  (width, height) = each((390, 800), (640, 400), (900, 700), (1280, 600))
  tab = open_tab("/")
  tab.resize(width, height)
  var reached = 0
  while not tab.is_focused("Look at row 13") {
    tab.press("tab")
    if tab.count(css("{controls}:focus")) == 0 { continue }
    reached += 1
    (box, bar) = (tab.bounding_box(css(":focus")), tab.bounding_box(css(".release")))
    expect 0.0 < box.y + box.height / 2.0 < F64(height)
    expect bar.overlaps(box) == (tab.count(css(".release :focus")) == 1)
  }

  expect reached == tab.count(css(controls))
}

test "every tooltip is on something that the keyboard can reach" {
  tab = open_tab("/")
  release_and_skip(tab)
  for label in ["Why it works", "Exact spread", "Your drops", "Make a pair"] {
    tab.click(label)
    expect tab.count(css("[data-tip]")) == tab.count(css("{controls}[data-tip]"))
  }
}

test "the page survives someone who presses things at random" {
  set_time_limit(120s)
  open_tab("/").run_random_steps(60)
}
