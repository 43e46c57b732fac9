import ./helpers { stacked, zigzag }

test "balls land once each, however they're asked to" {
  var drop = Drop(stacked(zigzag, "BA"), 7)
  drop.land(120)
  drop.land(-3)
  expect drop.landed == 120 and not drop.is_over()
  drop.land(9000)
  expect drop.is_over() and drop.lost + drop.won == 500
  expect drop.in_bin(:losing) == drop.in_pocket[..7].sum()
  expect drop.in_bin(:winning) == drop.in_pocket[7..].sum()
}

test "another seed gives another drop" {
  board = stacked(zigzag, "A")
  expect Drop(board, 1) == Drop(board, 1) and Drop(board, 1) != Drop(board, 2)
}
