import ./cascade { Cascade }
import ./helpers { ramps, stacked, zigzag }
import ./panel { Pair }

// These came from a separate program, which added up all 8,192 paths.
test "the chances match those that were worked out path by path" {
  expect chance(stacked(zigzag, "A"), :winning) == 1_155_076_638_976
  expect chance(stacked(zigzag, "B"), :winning) == 2_381_355_375_112
  expect chance(stacked(zigzag, "BA"), :winning) == 9_376_247_882_008
  expect chance(stacked(ramps, "AAB", aim: -2), :winning) == 3_534_570_881_425
}

test "two rows give the spread that's worked out by hand" {
  // The first peg posts 5, and the two below it post 8 and 1.
  expect spread(stacked(ramps, "AB", aim: 1), 2) == [5 * 2, 5 * 8 + 5 * 9, 5 * 1]
}

test "fair pegs neither win nor lose" {
  expect verdict(stacked(Pair([5, 5], [5, 5]), "AB")) == :ties
  expect verdict(stacked(zigzag, "AB")) == :loses and verdict(stacked(zigzag, "BA")) == :wins
}

// No claim says that tickets are drawn evenly, so this looks at what's really drawn.
test "ten thousand balls come close to the forecast in every pocket" {
  board = stacked(ramps, each("A", "BA", "AAB"), aim: each(-2, 1))
  var landed = List.filled(pocket_count, 0)
  for seed in 0..20 {
    var cascade = Cascade(board, u64(seed))
    cascade.land(500)
    for pocket, count in cascade.in_pocket { landed[pocket] += count }
  }

  for pocket, tickets in spread(board, row_count) {
    expected = 10_000.0 * F64(tickets) / F64(ticket_count)
    expect (F64(landed[pocket]) - expected).abs() <= 4.0 * expected.sqrt() + 1.0
  }
}
