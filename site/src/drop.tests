import ./helpers { stacked, zigzag }
import ./panel { Pair }

fn earns_star(board: Board, won: Int) -> Bool { Drop { id: "first", board, won }.earns_star() }

test "a stack that should win needs 251 balls for its star" {
  board = stacked(zigzag, "BA")
  expect [0, 200, 249, 250, 251, 500].filter(won => earns_star(board, won)) == [251, 500]
}

test "no luck earns a star for a stack that should lose or tie" {
  expect not earns_star(stacked(zigzag, "AB"), 500)
  expect not earns_star(stacked(Pair([1, 5], [5, 1]), "BA"), 500)
}
