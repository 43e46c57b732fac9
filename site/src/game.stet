// What the player has set up, and the balls that are on it.
import storage
import widgets/toasts
import ./board { Aim, Order, row_count }
import ./drop { ball_count }
import ./panel { Kind, Pair }
import ./picture/flight
import ./prizes
import ./round { Round }
import ./shelf { Puzzle, is_home_made, puzzle_for }
import ./stacks { Stacks }
import ./stall { Stall }

var stall = Stall(shelf.puzzles[0])
pub var seconds_falling = 0.0

live saved = storage.slot("peg-boards.stacks", Stacks())

pub live puzzle = @stall.puzzle
pub live board = @stall.board
pub live drop = @stall.drop
pub live history = @stall.history
pub live is_falling = @stall.is_falling()
pub live has_earned_prize = @stall.has_earned_star()

// The one that was played last comes first.
pub live home_made = @saved.value.pairs().filter(is_home_made)

pub fn choose(pair: Pair) {
  if pair == @board.pair { return }
  chosen = puzzle_for(pair) catch _ {
    toasts.show("That pair didn't pass inspection.", kind: :warning)
    return
  }

  resume(chosen)
  save()
}

// Sets a pair up as the player left it.
pub fn resume(chosen: Puzzle) {
  left = @saved.value.board_for(chosen.offer.pair)
  show(chosen, left.order, left.aim)
}

pub fn stack(take kinds: Order) { set_up(@puzzle, kinds, @board.aim) }

pub fn aim_at(column: Int) { set_up(@puzzle, @board.order, Aim.of(column) else return) }

pub fn swap_panel(row: Int) {
  var kinds = @board.order
  kinds[row] = kinds[row].other()
  stack(kinds)
}

pub fn move_panel(from: Int, to: Int) {
  var kinds: List<Kind> = @board.order
  kind = kinds.remove(from)
  kinds.insert(to, kind)
  stack(kinds)
}

pub fn stack_at_random() {
  stack(List.filled_by(row_count, _ => Kind.all[Random.below(Kind.all.size)]))
}

pub fn show_best() {
  best = @puzzle.offer.survey.best
  set_up(@puzzle, best.order, best.aim)
}

pub fn restack(round: Round) { set_up(round.puzzle, round.board.order, round.board.aim) }

pub fn show_linked(take chosen: Puzzle, take kinds: Order, column: Aim) {
  show(chosen, kinds, column)
  shown = @board
  @saved.change(it => it.keep_linked(shown))
}

fn set_up(take chosen: Puzzle, take kinds: Order, column: Aim) {
  show(chosen, kinds, column)
  save()
}

fn save() {
  shown = @board
  @saved.change(it => it.keep(shown))
}

fn show(take chosen: Puzzle, take kinds: Order, column: Aim) {
  reward(@stall.set_up(chosen, kinds, column))
}

pub fn release() {
  if @is_falling { return }
  @stall.release(Random.bytes(8).load_le64(0))
  @seconds_falling = 0.0
  if Window.matches_media("(prefers-reduced-motion: reduce)") { land_all() }
}

pub fn land_all() { land(ball_count) }

fn land(count: Int) { reward(@stall.land(count)) }

fn reward(finished: Round?) {
  if finished is some(round) and round.earns_star() { prizes.award(round) }
}

task fall {
  run while @is_falling

  var last_frame = await Window.next_frame()
  loop {
    now = await Window.next_frame()

    // A hidden tab gets no frames, so a long gap counts as a short one.
    @seconds_falling += min(now - last_frame, 100.0) / 1000.0
    last_frame = now
    land(flight.landed_by(@seconds_falling))
  }
}
