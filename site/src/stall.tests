import ./helpers { stacked }
import ./shelf { puzzles }

// With so few boards, random steps often ask for the one that's already on show.
type Step = release(seed: u8) | land(hundreds: Hundreds) | set_up(Bool, Bool, Bool)
type Hundreds = Int where -1 <= it <= 6
type Steps = List<Step> where it.size <= 12

test "a stall agrees with a plain list of drops" (steps: Steps) {
  var stall = Stall(puzzles[0])
  var puzzle = puzzles[0], board = stacked(puzzles[0].offer.pair, "A")
  var due = List<Round>(), landed: Int? = none
  for step in steps {
    match step {
      :release(seed) => {
        stall.release("drop {due.size + 1}", seed)
        if landed is none or landed == 500 {
          won = Drop(board, seed).balls.count(ball => ball.pocket >= 7)
          due.push(Round { id: "drop {due.size + 1}", board, won })
          landed = 0
        }
      }
      :land(hundreds) => {
        stall.land(100 * hundreds)
        landed = landed.map(count => min(500, max(count, 100 * hundreds)))
      }
      :set_up(is_ripsaw, is_mixed, is_aimed) => {
        puzzle = puzzles[Int(is_ripsaw)]
        asked = stacked(puzzle.offer.pair, if is_mixed { "BA" } else { "A" }, aim: Int(is_aimed))
        stall.set_up(puzzle, asked.order, asked.aim)
        if asked != board { landed = none }
        board = asked
      }
    }

    is_falling = (landed else 500) < 500
    expect stall.board == board and stall.drop?.landed == landed
    expect stall.is_falling() == is_falling
    expect stall.released == due
    expect stall.in_air() == if is_falling { due.last() } else { none }
  }
}
