import test_tabs { css, open_tab }
import ../forecast { spread }
import ../helpers { numbered }
import ../link
import ../panel { Pair }
import ../playing { chance_shown, repeat }
import ../shelf { puzzles }

with test_tabs

test "the explanation compares the stack with each panel alone" {
  tab = open_tab("/")
  expect tab.has_text(css(".diagnosis"), "all one panel")
  repeat(tab, "AB")
  expect tab.has_text(css(".diagnosis"), "too many balls to stingy pegs")
  tab.click("Aim right")
  expect tab.has_text(css(".diagnosis"), "makes that reversal")

  // From here, A alone gives a ball seven 7s and six 1s, and B alone gives it the opposite.
  expect tab.texts(css(".diet p")) == [
    "A alone 42.3% of bounces go right",
    "B alone 37.7% of bounces go right",
    "Your stack 70.0% of bounces go right",
  ]
  expect tab.texts(css(".moods .generous")) == ["54% generous", "46% generous", "100% generous"]
}

test "the close-up shows where the balls arrive, and what each panel would do with them" {
  tab = open_tab("/")
  tab.click("Swap panel 3, now A")
  tab.click("Look at row 3")

  // The balls have met a 1 and then a 7.
  expect tab.texts(css(".crowd small")) == ["27%", "66%", "7%"]
  expect tab.has_text(css(".close-up"), "Where the A above leaves")
  expect tab.texts(css(".choice .peg")).join("") == "111777"
  expect tab.texts(css(".choice p")) == ["A would send 10.0% right", "Your B sends 70.0% right"]
  tab.click("Look at row 1")
  expect tab.has_text(css(".close-up"), "Where the chute leaves")
}

test "the close-up opens on a row where the panels differ" {
  tab = open_tab("/?board=1185-5175_ABBBBBBBBBBBA_-2")
  expect tab.count(css(".chance b")) == 1 and chance_shown(tab).ends_with("%")
  expect [5, 7, 9, 11, 13].any(row => tab.is_visible("Row {row}, close up"))
  expect tab.texts(css(".choice.kind-a .peg")) != tab.texts(css(".choice.kind-b .peg"))
}

test "the chart's solid bars are the panels that were stacked" {
  tab = open_tab("/")
  tab.click("Swap panel 3, now A")
  bars = tab.bounding_boxes(css(".bars .stacked"))
  expect bars.map(bar => (bar.height / 19.0).to_fixed(0)).join("") == "1777171717171"
}

// A separate program has the first at 55.2% with a drift of -0.12, and the second at 43.4% with
// 0.04.
test "the explanation tells winning from drifting right" {
  tab = open_tab("/?board=1763-6317_BBBAABBAABBAB_0")
  expect tab.has_text(css(".diagnosis"), "wins without drifting right")
  tab.visit("/?board=1763-6317_ABBAABBAABBAB_-2")
  expect tab.has_text(css(".diagnosis"), "drifts right, and still loses")
}

test "a stack that meets only fair pegs isn't blamed on stingy ones" {
  tab = open_tab("/?board=1565-51_BA_0")
  expect tab.texts(css(".moods"))[2] == "100% fair"
  expect tab.has_text(css(".diagnosis"), "exactly even")
}

// By a separate program, only 31% of the first's balls end in the two pockets past the line, and
// the second wins just 39.5%.
test "the explanation doesn't put the balls nearer the line than they are" {
  tab = open_tab("/?board=1557-55417_ABABAAABABABB_1")
  expect tab.has_text(css(".diagnosis"), "on average the losers fall further")
  tab.visit("/?board=1338-7155_ABBBABABABAAA_1")
  expect tab.has_text(css(".diagnosis"), "drifts right, and still loses")
}

// What a player would take a sentence to mean, in terms of where the balls end up.
fn is_true_of(board: Board, sentence: Str) -> Bool {
  pockets = spread(board, 13)
  (lost, won) = (pockets[..7].sum(), pockets[7..].sum())

  // How many columns from the line the losers and the winners end, in all.
  leftward = List.filled_by(7, at => (2 * at + 1) * pockets[6 - at]).sum()
  rightward = List.filled_by(7, at => (2 * at + 1) * pockets[7 + at]).sum()
  (mean_left, mean_right) = (F64(leftward) / F64(lost), F64(rightward) / F64(won))
  is_mixed = board.order.has(:a) and board.order.has(:b)

  match sentence {
    "Your stack is all one panel, so it loses" => not is_mixed and lost > won
    "Your stack makes that reversal" => won > lost
    "No peg has changed, but the balls are handed to better ones, so most bounces go right" =>
      rightward > leftward
    "Your stack wins without drifting right" => won > lost and rightward <= leftward
    "Most balls finish past the line, though on average the losers fall further from it" =>
      won > lost and mean_left > mean_right
    "Your stack is exactly even" | "A ball is as likely to win as to lose" => won == lost
    "Your stack drifts right, and still loses" => lost > won and rightward > leftward
    "Most balls finish left of the line, though on average the winners fall further from it" =>
      lost > won and mean_right > mean_left
    "Your stack is a mixture, but it still hands too many balls to stingy pegs" =>
      is_mixed and lost > won and bounces_off(board, :stingy) > 0
    "Try slipping in the other" | "The chart below shows where" | "" => true
    else => panic("say here what this sentence means")
  }
}

test "every sentence of the explanation is true of the player's stack" {
  // The last two pairs have stacks that are exactly even.
  pairs =
    puzzles.map(puzzle => puzzle.offer.pair) + [Pair([1, 5, 6, 5], [5, 1]), Pair([6, 2], [4, 5])]
  pair = pairs[each(0..6)]
  aim = each(-2..3)
  for bits in 0..8192 {
    board = numbered(pair, bits, aim)
    text = diagnosis(board)
    untrue = text.split('.').list().filter(sentence => not is_true_of(board, sentence.trim()))
    expect untrue.map(sentence => "{link.write(board)}: {sentence}") == []
  }
}
