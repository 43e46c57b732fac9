// The steps that the player has taken with one pair or challenge, for Undo and Redo.
import extra/undo
import ./board { Board }

pub type Trail { pub readonly board: Board, steps: undo.History<Board> }
  // No step is ever forgotten.
  claim @steps.max_steps == Size.largest()

pub fn Trail.new(take board: Board) -> Trail {
  claim result.board == board and not result.can_undo() and not result.can_redo()

  Trail { board, steps: undo.History<Board>.new(max_steps: Size.largest()) }
}

pub fn Trail.can_undo(self) -> Bool { @steps.can_undo() }

pub fn Trail.can_redo(self) -> Bool { @steps.can_redo() }

pub fn Trail.step_to(edit self, take next: Board) {
  claim @board == next
  claim if next == old @board { identical(self, old self) } else { @can_undo() and not @can_redo() }

  if next != @board { @steps.record(replace(edit @board, next)) }
}

pub fn Trail.undo(edit self) {
  claim if old @can_undo() { @can_redo() } else { identical(self, old self) }

  @steps.undo(edit @board)
}

pub fn Trail.redo(edit self) {
  claim if old @can_redo() { @can_undo() } else { identical(self, old self) }

  @steps.redo(edit @board)
}

// The pair has come back as it was saved, which is no step. That isn't where the trail ended if it
// ended on a link's board, or another tab has played since. If it's a step away, the trail moves
// there, so that neither button is left with a step that would change nothing.
pub fn Trail.resume_at(edit self, take saved: Board) {
  claim @board == saved
  claim if saved == old @board { identical(self, old self) }

  if saved == @board { return }
  var back = copy self, forward = copy self
  back.undo()
  forward.redo()
  if back.board == saved {
    self = back
  } else if forward.board == saved {
    self = forward
  } else {
    @board = saved
  }
}

pub proof fn undo_takes_back_a_step(trail: Trail, next: Board) {
  claim next == trail.board or undone(stepped(trail, next)).board == trail.board
}

pub proof fn redo_takes_back_an_undo(trail: Trail) {
  claim if trail.can_undo() { redone(undone(trail)) == trail }
}

pub proof fn undo_takes_back_a_redo(trail: Trail) {
  claim if trail.can_redo() { undone(redone(trail)) == trail }
}

// These give the trail that a call leaves, so that the claims above can chain them.
fn stepped(take trail: Trail, next: Board) -> Trail {
  trail.step_to(next)
  trail
}

fn undone(take trail: Trail) -> Trail {
  trail.undo()
  trail
}

fn redone(take trail: Trail) -> Trail {
  trail.redo()
  trail
}
