// A hint is one step toward the nearest of the best stacks.
import ./board { Aim, Board, row_count }
import ./forecast { chance }
import ./search { Survey }

pub type Hint = aim_at(Aim) | swap(row: Int)

// There's none for a board that can't be bettered.
pub fn next_hint(board: Board, survey: Survey) -> Hint? {
  if chance(board, :winning) == survey.best_chance { return none }
  routes = survey.best_winners.map(goal => steps_between(board, goal))
  (try routes.min_by(steps => steps.size)).first()
}

fn steps_between(board: Board, goal: Board) -> List<Hint> {
  var steps = List<Hint>()
  if board.aim != goal.aim { steps.push(:aim_at(goal.aim)) }
  for row in 0..row_count {
    if board.order[row] != goal.order[row] { steps.push(:swap(row)) }
  }

  steps
}
