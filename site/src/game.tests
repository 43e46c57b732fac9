import test_tabs { BrowserTab, css, open_tab }
import ./playing { board_shown, chance_shown, drag_panel, release_and_skip, repeat }

with test_tabs

// Every way of changing the stack or the chute.
type Control =
  | all_a
  | all_b
  | dice
  | pattern
  | panel_tab
  | pegs
  | drag
  | aim_left
  | aim_right
  | chute
  | hint_to_aim
  | hint_to_swap
  | best
  | restack
  | undo
  | redo

// Sets Ripsaw up so that the control has something to change.
fn ready_for(control: Control) -> BrowserTab {
  tab = open_tab("/")
  tab.click("Ripsaw")
  if control == :restack { release_and_skip(tab) }
  repeat(tab, if control == :hint_to_aim { "AB" } else { "ABB" })
  if control != :hint_to_aim { tab.click("Aim left") }
  if control == :redo { tab.click("Undo") }
  tab
}

fn use(tab: BrowserTab, control: Control) {
  match control {
    :all_a => tab.click("All A")
    :all_b => tab.click("All B")
    :dice => tab.click("Stack at random")
    :pattern => repeat(tab, "BBA")
    :panel_tab => tab.click("Swap panel 1, now A")
    :pegs => tab.click(css("canvas"))
    :drag => drag_panel(tab, 1, 3)
    :aim_left => tab.click("Aim left")
    :aim_right => tab.click("Aim right")
    :chute => tab.type("Chute", "2")
    :hint_to_aim | :hint_to_swap => tab.click("Take a hint")
    :best => tab.click("Show the best")
    :restack => {
      tab.click("Your drops")
      tab.click("Restack drop 1")
    }
    :undo => tab.click("Undo")
    :redo => tab.click("Redo")
  }
}

// A reload would prove nothing here, since the address brings back a board that wasn't saved.
fn expect_ripsaw_kept(tab: BrowserTab, board: Str) {
  tab.click("Zigzag")
  tab.click("Ripsaw")
  expect board_shown(tab) == board
  tab.visit("/")
  tab.click("Ripsaw")
  expect board_shown(tab) == board
}

test "a board is saved, whichever control changed it" {
  set_time_limit(180s)
  control = each(Control.all)
  tab = ready_for(control)
  before = board_shown(tab)
  use(tab, control)
  after = board_shown(tab)
  expect after != before
  expect_ripsaw_kept(tab, after)
}

test "a change is one step, whichever control made it" {
  set_time_limit(180s)
  control = each(Control.all.filter(it => it != :undo))
  tab = ready_for(control)
  before = board_shown(tab)
  use(tab, control)
  after = board_shown(tab)
  expect tab.is_disabled("Redo")
  tab.click("Undo")
  expect board_shown(tab) == before and tab.address().ends_with("?board={before}")
  tab.click("Redo")
  expect board_shown(tab) == after and tab.address().ends_with("?board={after}")
}

test "the best stack is still there after a look at another pair, and on the next visit" {
  tab = open_tab("/")
  tab.click("Ripsaw")
  tab.click("Show the best")
  expect_ripsaw_kept(tab, "1338-7155_ABABABABABABA_-1")
  expect chance_shown(tab) == "82.6%"
}
