import ./helpers { stacked, zigzag }

test "a peg that posts 7 sends a ball right on 0 to 6, and left on 7 to 9" {
  board = stacked(zigzag, "B")
  first_turns = List.filled_by(10, digit => Ball(board, digit * ticket_count / 10).path[1])
  expect first_turns == [1, 1, 1, 1, 1, 1, 1, 0, 0, 0]
}

test "a ticket is read from the top row down" {
  // The pegs that this ball meets post 1, 7, 1, 7 and so on.
  ball = Ball(stacked(zigzag, "A"), 617_000_999_990)
  expect ball.path == [0, 1, 2, 2, 2, 3, 4, 5, 5, 5, 5, 5, 5, 6]
  expect ball.pocket == 6
}

test "the first and last tickets reach the two ends of the tray" {
  board = stacked(zigzag, "AB")
  expect Ball(board, 0).pocket == 13 and Ball(board, ticket_count - 1).pocket == 0
}
