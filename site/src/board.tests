import ./helpers { ramps, stacked }

test "a ball meets the peg of its own row's panel, in its own column" {
  board = stacked(ramps, "AB", aim: 1)
  expect board.odds(0, 0) == 5
  expect [0, 1].map(rights => board.odds(1, rights)) == [8, 1]
  expect [0, 1, 2].map(rights => board.odds(2, rights)) == [7, 5, 1]
}

test "a pattern repeats down the stack, whatever its case and spacing" {
  expect repeat_pattern(" a A b").map(order => spell(order)) == "AABAABAABAABA"
  expect repeat_pattern("BAAAAAAAAAABB").map(order => spell(order)) == "BAAAAAAAAAABB"
}

test "a pattern is refused if it's empty, too long, or has other letters" {
  expect repeat_pattern(each("", "  ", "ABC", "A,B", "Å", "ABABABABABABAB")) is none
}
