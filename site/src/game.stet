// What the player has set up, and the balls that are on it.
import ./board { Aim, Board, Order, row_count }
import ./drop { Drop, ball_count }
import ./forecast { verdict }
import ./panel { Kind }
import ./picture/flight
import ./prizes
import ./shelf { Puzzle }

// The stall's own puzzles, and then the last one that the player made.
pub var puzzles = shelf.puzzles
pub var puzzle = shelf.puzzles[0]
var order: Order = List.filled(row_count, Kind.a)
var aim: Aim = 0

// The panels can only come from an Offer, so no other pair can be played.
pub live board = Board { pair: @puzzle.offer.pair, order: @order, aim: @aim }

// Any balls here were released on `board`, since `set_up` clears them whenever that changes.
pub var drop: Drop? = none
pub var seconds_falling = 0.0
pub live is_falling = @drop is some(drop) and not drop.is_over()

// A prize takes both a winning drop and a stack that deserved it.
pub live has_earned_prize =
  @drop is some(drop) and drop.is_over() and drop.won > drop.lost and verdict(@board) == :wins

pub data Round { number: Int, puzzle: Puzzle, board: Board, won: Int }

pub var history: List<Round> = []

pub fn choose(chosen: Puzzle) {
  if chosen != @puzzle { set_up(chosen, List.filled(row_count, Kind.a), 0) }
}

pub fn stack(take kinds: Order) { set_up(@puzzle, kinds, @aim) }

pub fn aim_at(column: Int) { set_up(@puzzle, @order, Aim.of(column) else return) }

pub fn swap_panel(row: Int) {
  var kinds = @order
  kinds[row] = kinds[row].other()
  stack(kinds)
}

pub fn move_panel(from: Int, to: Int) {
  var kinds: List<Kind> = @order
  kind = kinds.remove(from)
  kinds.insert(to, kind)
  stack(kinds)
}

pub fn stack_at_random() {
  stack(List.filled_by(row_count, _ => Kind.all[Random.below(Kind.all.size)]))
}

pub fn show_best() {
  best = @puzzle.offer.survey.best
  set_up(@puzzle, best.order, best.aim)
}

pub fn restack(round: Round) { set_up(round.puzzle, round.board.order, round.board.aim) }

pub fn set_up(take chosen: Puzzle, take kinds: Order, column: Aim) {
  if chosen == @puzzle and kinds == @order and column == @aim { return }

  // Balls that are in the air finish on the board that they started on.
  land_all()
  @drop = none
  if not @puzzles.has(chosen) { @puzzles = shelf.puzzles + [chosen] }
  (@puzzle, @order, @aim) = (chosen, kinds, column)
}

pub fn release() {
  if @is_falling { return }
  @drop = Drop(@board, Random.bytes(8).load_le64(0))
  @seconds_falling = 0.0
  if Window.matches_media("(prefers-reduced-motion: reduce)") { land_all() }
}

pub fn land_all() { land(ball_count) }

fn land(count: Int) {
  if not @is_falling { return }
  if edit @drop is some(drop) { drop.land(count) }
  if @drop is some(drop) and drop.is_over() { finish(drop.won) }
}

fn finish(won: Int) {
  @history.push(Round { number: @history.size + 1, puzzle: @puzzle, board: @board, won })
  if @has_earned_prize { prizes.award(@board.pair) }
}

task fall {
  run while @is_falling

  var last_frame = await Window.next_frame()
  loop {
    now = await Window.next_frame()

    // A hidden tab gets no frames, so a long gap counts as a short one.
    @seconds_falling += min(now - last_frame, 100.0) / 1000.0
    last_frame = now
    land(flight.landed_by(@seconds_falling))
  }
}
