import ./helpers { stacked, zigzag }

test "balls land once each, however they're asked to" {
  var cascade = Cascade(stacked(zigzag, "BA"), 7)
  cascade.land(120)
  cascade.land(-3)
  expect cascade.landed == 120 and not cascade.is_over()
  cascade.land(9000)
  expect cascade.is_over() and cascade.lost + cascade.won == 500
  expect cascade.in_bin(:losing) == cascade.in_pocket[..7].sum()
  expect cascade.in_bin(:winning) == cascade.in_pocket[7..].sum()
}

test "another seed gives another cascade" {
  board = stacked(zigzag, "A")
  expect Cascade(board, 1) == Cascade(board, 1) and Cascade(board, 1) != Cascade(board, 2)
}

// No claim says how tickets are drawn, and the forecast only fits the balls if it's evenly.
test "each row's digit is drawn evenly, and no two balls share a ticket" {
  board = stacked(zigzag, "A")
  var tickets = List<Int>()
  for seed in 0..20 {
    for ball in Cascade(board, u64(seed)).balls { tickets.push(ball.ticket) }
  }

  expect Set.of(tickets).size == 10_000
  for row in 0..13 {
    place = Int(10).pow(row)
    for digit in 0..10 {
      expect 880 <= tickets.count(ticket => ticket / place % 10 == digit) <= 1120
    }
  }
}
