import ./helpers { stacked, zigzag }

test "balls land once each, however they're asked to" {
  var drop = Drop(stacked(zigzag, "BA"), 7)
  drop.land(120)
  drop.land(-3)
  expect drop.landed == 120 and not drop.is_over()
  drop.land(9000)
  expect drop.is_over() and drop.lost + drop.won == 500
  expect drop.in_bin(:losing) == drop.in_pocket[..7].sum()
  expect drop.in_bin(:winning) == drop.in_pocket[7..].sum()
}

test "another seed gives another drop" {
  board = stacked(zigzag, "A")
  expect Drop(board, 1) == Drop(board, 1) and Drop(board, 1) != Drop(board, 2)
}

// No claim says how tickets are drawn, and the forecast only fits the balls if it's evenly.
test "each row's digit is drawn evenly, and no two balls share a ticket" {
  board = stacked(zigzag, "A")
  var tickets = List<Int>()
  for seed in 0..20 {
    for ball in Drop(board, u64(seed)).balls { tickets.push(ball.ticket) }
  }

  expect Set.of(tickets).size == 10_000
  for row in 0..13 {
    place = Int(10).pow(row)
    for digit in 0..10 {
      expect 880 <= tickets.count(ticket => ticket / place % 10 == digit) <= 1120
    }
  }
}
