import test_tabs { css, open_tab, role, wait }
import ./playing { chance_shown, landed, release_and_skip, repeat, starred }

with test_tabs

test "a pair gets its star when a winning stack has landed, and keeps it" {
  tab = open_tab("/")
  release_and_skip(tab)
  repeat(tab, "BA")
  tab.click("Release 500 balls")
  expect tab.count(css(".star")) == 0 and tab.count(css(".confetti")) == 0
  tab.click("Skip")
  expect tab.count(css(".star")) == 1 and tab.count(css(".confetti")) == 1
  tab.reload()
  expect tab.texts(css("[role=tab]:has(.star)")) == ["Zigzag beaten"]
}

test "a lucky drop earns no star" {
  tab = open_tab("/")
  tab.click("Two-Step")
  repeat(tab, "BBBABAABBBBAB")
  expect chance_shown(tab) == "49.9%"
  for _ in 0..30 {
    release_and_skip(tab)
    if landed(tab).1 > 250 { break }
  }

  expect tab.has_text(css(".remark"), "You win, but only by luck")
  expect tab.count(css(".star")) == 0
}

test "a stack that should win gets no star for a tie or a loss, even by one ball" {
  set_time_limit(120s)
  tab = open_tab("/?board=1338-7155_ABABBBABBABAA_-1")
  tab.set_reduced_motion(true)
  tab.set_frame_rate(1)
  expect chance_shown(tab) == "50.001%"
  var unseen: List<Int> = [249, 250, 251]
  for _ in 0..300 {
    wait(1s)
    tab.click("Release 500 balls")
    (_, won) = landed(tab)
    stars = if won > 250 { 1 } else { 0 }
    expect tab.count(css(".star")) == stars and tab.count(css(".glass:has(.confetti)")) == stars
    expect tab.has_text(css(".remark"), match won {
      0..=249 => "The stall wins, but only by luck"
      250 => "A dead heat!"
      else => "You win!"
    })

    // The star is taken back, so that the next drop has to earn its own.
    if won > 250 { tab.store(:local, "peg-boards.prizes", none) }
    unseen.retain(count => count != won)
    if unseen.is_empty() { break }
  }

  expect unseen.is_empty()
}

test "a drop that's cut short earns a star by its own board, and for its own pair" {
  tab = open_tab("/")
  tab.click("Release 500 balls")
  tab.click("Show the best")
  expect tab.count(css(".star")) == 0
  tab.click("Release 500 balls")
  tab.click("Ripsaw")
  expect starred(tab) == ["Zigzag"] and tab.count(css(".confetti")) == 0
}

test "the star waits for the last ball, and the confetti goes at the next release" {
  tab = open_tab("/?board=17-71_BA_0")
  tab.set_frame_rate(10)
  tab.click("Release 500 balls")
  wait(7500ms)
  expect landed(tab).1 > 250 and tab.count(css(".star")) == 0 and tab.count(css(".confetti")) == 0
  wait(1s)
  expect tab.count(css(".star")) == 1 and tab.count(css(".confetti")) == 1
  tab.click("Release 500 balls")
  expect tab.count(css(".star")) == 1 and tab.count(css(".confetti")) == 0
}
