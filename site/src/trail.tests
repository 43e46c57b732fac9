import test_tabs { BrowserTab, open_blank_tab, open_tab, wait }
import ./helpers { numbered, zigzag }
import ./playing {
  board_shown, chance_shown, drops_listed, landed, order_shown, release_and_skip, repeat, starred,
}

// With so few boards, random moves often ask for one that's on show, or a step away.
type Choice = Int where 0 <= it < 3
type Move = change(Choice) | undo | redo | resume(Choice)

test "a trail agrees with a list of boards and a place in it" (moves: List<Move>) {
  choices = [numbered(zigzag, 0, 0), numbered(zigzag, 5, 0), numbered(zigzag, 5, 1)]
  var trail = Trail(choices[0]), boards: List<Board> = [choices[0]], at = 0
  for move in moves {
    match move {
      :change(choice) => {
        trail.step_to(choices[choice])
        if choices[choice] != boards[at] {
          boards = boards[..at + 1] + [choices[choice]]
          at += 1
        }
      }
      :undo => {
        trail.undo()
        at = max(at - 1, 0)
      }
      :redo => {
        trail.redo()
        at = min(at + 1, boards.size - 1)
      }
      :resume(choice) => {
        trail.resume_at(choices[choice])
        at = [at, at - 1, at + 1].first_where(near => boards.get(near) == choices[choice]) else at
        boards[at] = choices[choice]
      }
    }

    expect trail.board == boards[at]
    expect trail.can_undo() == (at > 0) and trail.can_redo() == (at < boards.size - 1)

    // A button that's enabled always changes the board.
    expect trail.can_undo() == (undone(trail).board != trail.board)
    expect trail.can_redo() == (redone(trail).board != trail.board)
  }
}

test "the first of thousands of steps can still be undone" {
  var trail = Trail(numbered(zigzag, 0, 0))
  for bits in 1..5000 { trail.step_to(numbered(zigzag, bits, 0)) }
  for bits in reverse 0..4999 {
    trail.undo()
    expect trail.board == numbered(zigzag, bits, 0)
  }

  expect not trail.can_undo()
}

fn enabled(tab: BrowserTab) -> Text {
  ["Undo", "Redo"].filter(label => tab.is_enabled(label)).join(" and ")
}

test "what changes nothing is no step, and a new change clears Redo" with test_tabs {
  tab = open_tab("/")
  expect enabled(tab) == ""
  repeat(tab, "BBA")
  expect chance_shown(tab) == "23.8%"
  tab.click("All A")
  tab.click("All A")
  expect chance_shown(tab) == "11.6%" and enabled(tab) == "Undo"
  tab.click("Undo")
  expect order_shown(tab) == "BBABBABBABBAB" and enabled(tab) == "Undo and Redo"
  tab.click("Undo")
  expect order_shown(tab) == "AAAAAAAAAAAAA" and enabled(tab) == "Redo"
  tab.click("All A")
  tab.click("Redo")
  expect order_shown(tab) == "BBABBABBABBAB" and enabled(tab) == "Undo and Redo"
  tab.click("All B")
  expect enabled(tab) == "Undo"
}

test "each pair has its own steps until a reload, and Undo lands falling balls" with test_tabs {
  tab = open_tab("/")
  tab.click("Misfits")
  tab.click("Show the best")
  expect board_shown(tab) == "1557-55417_AABABABABABAA_2" and chance_shown(tab) == "61.9%"
  tab.click("Zigzag")
  expect enabled(tab) == ""
  tab.click("Misfits")
  tab.click("Release 500 balls")
  wait(300ms)
  tab.click("Undo")
  expect board_shown(tab) == "1557-55417_AAAAAAAAAAAAA_0" and enabled(tab) == "Redo"
  expect landed(tab) == (0, 0) and tab.is_disabled("Skip")
  [line] = drops_listed(tab) else panic("there should be one drop")
  expect line.starts_with("1 Misfits AABABABABABAA 2 right") and starred(tab) == ["Misfits"]
  tab.reload()
  expect board_shown(tab) == "1557-55417_AAAAAAAAAAAAA_0" and enabled(tab) == ""
  expect drops_listed(tab) == [line] and starred(tab) == ["Misfits"]
}

test "a link is one step on from the player's own board" with test_tabs {
  tab = open_tab("/")
  repeat(tab, "BBA")
  tab.visit("/?board=17-71_AB_1")
  expect chance_shown(tab) == "93.8%"
  tab.click("Swap panel 1, now A")
  tab.click("Undo")
  expect board_shown(tab) == "17-71_ABABABABABABA_1"
  tab.click("Undo")
  expect board_shown(tab) == "17-71_BBABBABBABBAB_0" and enabled(tab) == "Redo"
  tab.visit("/")
  expect board_shown(tab) == "17-71_BBABBABBABBAB_0" and chance_shown(tab) == "23.8%"
}

test "a link to a pair that hasn't been played is one step on from all A" with test_tabs {
  tab = open_tab("/?board=18-71_BA_1")
  tab.click("Undo")
  expect board_shown(tab) == "18-71_AAAAAAAAAAAAA_0" and enabled(tab) == "Redo"
  tab.click("Zigzag")
  expect enabled(tab) == ""
}

test "a link's board that was left for another pair is a Redo away" with test_tabs {
  tab = open_tab("/")
  repeat(tab, "BBA")
  tab.visit("/?board=17-71_AB_1")
  tab.click("Ripsaw")
  tab.click("Zigzag")
  expect board_shown(tab) == "17-71_BBABBABBABBAB_0" and enabled(tab) == "Redo"
  tab.click("Redo")
  expect board_shown(tab) == "17-71_ABABABABABABA_1"
}

test "restacking another pair's drop is a step of that pair" with test_tabs {
  tab = open_tab("/?board=17-71_AB_1")
  release_and_skip(tab)
  tab.click("All B")
  tab.click("Aim right")
  tab.click("Ripsaw")
  tab.click("Your drops")
  tab.click("Restack drop 1")
  expect board_shown(tab) == "17-71_ABABABABABABA_1"
  tab.click("Undo")
  expect board_shown(tab) == "17-71_BBBBBBBBBBBBB_2"
  tab.click("Ripsaw")
  expect enabled(tab) == ""
}

test "Undo doesn't lose the board that another tab left a pair with" with test_tabs {
  (first, second) = (open_tab("/"), open_tab("/"))
  repeat(first, "BA")
  first.click("Ripsaw")
  repeat(second, "ABB")
  first.click("Zigzag")
  first.click("Undo")
  expect order_shown(first) == "AAAAAAAAAAAAA" and enabled(first) == "Redo"
  first.click("Redo")
  expect order_shown(first) == "ABBABBABBABBA"
}

test "Undo and Redo work by the keyboard, even once one is disabled" with test_tabs {
  tab = open_tab("/")
  repeat(tab, "BA")
  tab.press("tab")
  tab.press("enter")
  expect order_shown(tab) == "AAAAAAAAAAAAA"
  tab.press("tab")
  tab.press("space")
  expect order_shown(tab) == "BABABABABABAB"
}

test "Undo and Redo work by touch on a small phone" with test_tabs {
  tab = open_blank_tab()
  tab.add_touch_screen()
  tab.resize(320, 640)
  tab.visit("/")
  tab.tap("All B")
  tab.tap("Undo")
  expect order_shown(tab) == "AAAAAAAAAAAAA"
  tab.tap("Redo")
  expect order_shown(tab) == "BBBBBBBBBBBBB"
}
