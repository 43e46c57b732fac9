import ./helpers { challenge_of, stacked }
import ./shelf { puzzle_for_challenge, puzzles }

// With so few boards, random steps often ask for the one that's already on show.
type Step =
  | release(seed: u8)
  | land(hundreds: Hundreds)
  | set_up(Bool, Bool, Bool)
  | set_up_bolted(Bool)

type Hundreds = Int where -1 <= it <= 6
type Steps = List<Step> where it.size <= 12

// This starts on the same board as Zigzag, which has to clear the balls all the same.
const bolted_on_top = puzzle_for_challenge(challenge_of("17-71_Axxxxxxxxxxxx"))

test "a stall agrees with a plain list of drops" (steps: Steps) {
  var stall = Stall(puzzles[0])
  var puzzle = puzzles[0], board = stacked(puzzles[0].offer.pair, "A")
  var due = List<Drop>(), landed: Int? = none
  for step in steps {
    match step {
      :release(seed) => {
        stall.release("drop {due.size + 1}", seed)
        if landed is none or landed == 500 {
          won = Cascade(board, seed).balls.count(ball => ball.pocket >= 7)
          due.push(Drop { id: "drop {due.size + 1}", board, won, bolts: puzzle.offer.bolts })
          landed = 0
        }
      }
      :land(hundreds) => {
        stall.land(100 * hundreds)
        landed = landed.map(count => min(500, max(count, 100 * hundreds)))
      }
      :set_up(is_ripsaw, is_mixed, is_aimed) => {
        if puzzle.offer.bolts is not none { landed = none }
        puzzle = puzzles[Int(is_ripsaw)]
        asked = stacked(puzzle.offer.pair, if is_mixed { "BA" } else { "A" }, aim: Int(is_aimed))
        stall.set_up(puzzle, asked.order, asked.aim)
        if asked != board { landed = none }
        board = asked
      }
      :set_up_bolted(is_all_b) => {
        if puzzle.offer.bolts is none { landed = none }
        puzzle = bolted_on_top
        stall.set_up(puzzle, stacked(puzzle.offer.pair, if is_all_b { "B" } else { "A" }).order, 0)
        kept = stacked(puzzle.offer.pair, if is_all_b { "ABBBBBBBBBBBB" } else { "A" })
        if kept != board { landed = none }
        board = kept
      }
    }

    is_falling = (landed else 500) < 500
    expect stall.board == board and stall.cascade?.landed == landed
    expect stall.is_falling() == is_falling
    expect stall.drops == due
    expect stall.in_air() == if is_falling { due.last() } else { none }
  }
}
