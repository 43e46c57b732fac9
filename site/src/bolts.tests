import ./board { spell }
import ./helpers { challenge_of, stacked, zigzag }

test "a panel moves among the free rows, which close up behind it" {
  (rows, from, to, after) = each(
    ("xxBxxxAxxxxxB", 0, 5, "BBBABBAAABABB"),
    ("xxBxxxAxxxxxB", 9, 0, "BABBBAABBABAB"),
    ("AxxxxxxxxxxxB", 0, 10, "ABBABABABABBB"),
  )
  bolts: Bolts? = challenge_of("17-71_{rows}").bolts
  expect spell(with_panel_moved(stacked(zigzag, "ABBBABABABABB").order, bolts, from, to)) == after
}
