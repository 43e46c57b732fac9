import ../helpers { ramps, stacked }

test "a ball is drawn on each peg of its path in turn, and then in its pile" {
  (space, board) = (Layout { width: 660.0 }, stacked(ramps, "AB", aim: -1))
  (ball, rest) = (Ball(board, 3_141_592_653_589), Point { x: 300.0, y: 600.0 })
  for row, rights in ball.path {
    expect position(space, board, ball, F64(row + 1), rest) == space.perch(board, row, rights)
  }

  expect position(space, board, ball, 15.0, rest) == rest
}

test "a ball counts as landed just when it has made all its hops" {
  seconds = F64(each(0..100)) / 10.0
  finished = List.filled_by(500, index => hops_made(index, seconds)).count(hops => hops >= 15.0)
  expect landed_by(seconds) == finished
}
