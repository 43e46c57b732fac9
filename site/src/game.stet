// What the player has set up, and the balls that are on it. The browser's storage is left to
// saved.stet and drop_list.stet.
import page
import widgets/toasts
import ./ball { ticket_count }
import ./board { Aim, Board, Order, row_count }
import ./bolts { Bolts, Challenge, with_panel_moved }
import ./cascade { ball_count }
import ./deck
import ./drop { Drop }
import ./drop_list
import ./figures { percent }
import ./offer { Refusal }
import ./panel { Kind, Pair }
import ./picture/flight
import ./progress { Progress }
import ./saved
import ./shelf { Puzzle, is_home_made, puzzle_for, puzzle_for_challenge }
import ./stall { Stall }
import ./trail { Trail }

// This is longer than a slow double-click, and shorter than a second.
const double_click_ms = 750.0

var stall = Stall(shelf.puzzles[0])
var trails = Map<(Pair, Bolts?), Trail>()
pub var seconds_falling = 0.0

// Balls that land at once can't keep a second click out, so the same board waits until this time.
var ready_at = 0.0

// Whether the latest release won a star that its pair didn't have.
var is_star_new = false

live falling_id = @stall.in_air()?.id
live trail_key = (@board.pair, @bolts)

pub live puzzle = @stall.puzzle
pub live board = @stall.board
pub live bolts = @stall.puzzle.offer.bolts
pub live challenge = @bolts.map(bolted => Challenge { pair: @board.pair, bolts: bolted })
pub live cascade = @stall.cascade
pub live history = drop_list.ledger.entries(@falling_id)
pub live is_falling = @stall.is_falling()
pub live standing = @challenge.map(progress_in)
pub live is_undecided = @standing is some(progress) and progress.outcome() is none
pub live is_forecast_hidden = hides(@board)
pub live has_earned_prize = @stall.has_won() and @standing?.outcome() is not some(:lost)
pub live can_undo = @trails.get(@trail_key)?.can_undo() else false
pub live can_redo = @trails.get(@trail_key)?.can_redo() else false

// The one that was played last comes first.
pub live home_made = saved.pairs().filter(is_home_made)

pub fn progress_in(played: Challenge) -> Progress {
  Progress(played, drop_list.ledger, @falling_id)
}

pub fn hides(set: Board) -> Bool {
  @is_undecided and @standing is some(progress) and progress.hides(set)
}

// A star is saved with its release, but waits for the last ball unless another drop has won it too.
pub fn has_star(pair: Pair) -> Bool {
  is_early = @is_falling and @is_star_new and pair == @board.pair
  not is_early and saved.has_beaten(pair)
}

// This is remembered, so the star stays if that other drop is cleared.
task notice_shared_star {
  run while @is_falling
    and @is_star_new
    and @history.any(it => it.drop.board.pair == @board.pair and it.drop.earns_star())

  @is_star_new = false
}

// Returns false if the pair is refused.
pub fn choose(pair: Pair) -> ignorable Bool {
  if pair == @board.pair and @challenge is none { return true }
  chosen = puzzle_for(pair) catch _ {
    toasts.show("That pair didn't pass inspection.", kind: :warning)
    return false
  }

  show_saved(chosen)
  saved.keep_chosen(pair)
  true
}

// Returns false if the challenge is refused.
pub fn open(wanted: Challenge) -> ignorable Bool {
  if wanted == @challenge { return true }
  chosen = puzzle_for_challenge(wanted) catch refusal {
    toasts.show(why_refused(refusal), kind: :warning)
    return false
  }

  show_saved(chosen)
  saved.keep_opened(wanted)
  true
}

// Returns false if there's none left to deal.
pub fn deal() -> Bool {
  undealt = deck.left_after(saved.challenges)
  if undealt.is_empty() {
    toasts.show("You've had every challenge in the deck. They're all in \"Your challenges\".")
    return false
  }

  open(undealt[Random.below(undealt.size)])
}

table why_refused(refusal: Refusal) -> Text {
  :does_not_lose(kind)   =>
    "That challenge's pair didn't pass inspection, since {kind.letter} doesn't lose alone."
  :no_mixture_wins(best) =>
    "No set-up wins that challenge. The best reaches only {percent(best, ticket_count)}."
}

pub fn stack(take kinds: Order) { step_and_save(kinds, @board.aim) }

pub fn aim_at(column: Int) { step_and_save(@board.order, Aim.of(column) else return) }

pub fn swap_panel(row: Int) {
  var kinds = @board.order
  kinds[row] = kinds[row].other()
  stack(kinds)
}

pub fn move_panel(from: Int, to: Int) { stack(with_panel_moved(@board.order, @bolts, from, to)) }

pub fn stack_at_random() {
  stack(List.filled_by(row_count, _ => Kind.all[Random.below(Kind.all.size)]))
}

pub fn show_best() {
  best = @puzzle.offer.survey.best
  step_and_save(best.order, best.aim)
}

pub fn restack(drop: Drop) {
  is_offered = match drop.challenge() {
    some(wanted) => open(wanted)
    none => choose(drop.board.pair)
  }

  if is_offered { step_and_save(drop.board.order, drop.board.aim) }
}

pub fn undo() { retrace(trail => trail.undo()) }

pub fn redo() { retrace(trail => trail.redo()) }

// This moves the trail first, so `step_and_save` finds no step to add.
fn retrace(move: fn(edit Trail)) {
  edit trail = @trails.get(@trail_key) else return
  move(edit trail)
  reached = copy trail.board
  step_and_save(reached.order, reached.aim)
}

// Puts a pair or a challenge up as the player left it, which is no Undo step and saves nothing.
pub fn show_saved(chosen: Puzzle) {
  own = saved.board_for(chosen.offer.pair, chosen.offer.bolts)
  @stall.set_up(chosen, own.order, own.aim)
  @trails.get_or_insert(@trail_key, Trail(@board)).resume_at(@board)
}

// Every control changes the board by this.
fn step_and_save(take kinds: Order, column: Aim) {
  before = @board
  step_without_saving(kinds, column)
  after = @board
  if after != before { saved.keep_change(before, after, @bolts) }
}

// This is for a link's board, which is one step on from the player's own, and only replaces that if
// it's untouched.
pub fn step_and_save_if_untouched(chosen: Puzzle, take kinds: Order, column: Aim) {
  show_saved(chosen)
  step_without_saving(kinds, column)
  saved.keep_linked(@board)
}

// A step is what Undo takes back. There's none if this leaves the board as it was.
fn step_without_saving(take kinds: Order, column: Aim) {
  before = @board
  @stall.set_up(@puzzle, kinds, column)
  @trails.get_or_insert(@trail_key, Trail(before)).step_to(@board)
}

// `pressed_at` is the event's own time, since a long list can keep a second click waiting.
pub fn release(pressed_at: F64) {
  is_too_soon = @cascade is not none and pressed_at < @ready_at
  if @is_falling or is_too_soon { return }
  @stall.release(page.uuid(), Random.bytes(8).load_le64(0))
  drop_list.save(@stall.drops)
  reward(@stall.in_air() else panic("nothing was released"))
  @seconds_falling = 0.0
  if Window.matches_media("(prefers-reduced-motion: reduce)") {
    land_all()
    @ready_at = pressed_at + double_click_ms
  }
}

fn reward(drop: Drop) {
  @is_star_new = drop.earns_star() and not saved.has_beaten(drop.board.pair)
  if drop.earns_star() { saved.award(drop) }
}

pub fn land_all() { @stall.land(ball_count) }

task fall {
  run while @is_falling

  var last_frame = await Window.next_frame()
  loop {
    now = await Window.next_frame()

    // A hidden tab gets no frames, so a long gap counts as a short one.
    @seconds_falling += min(now - last_frame, 100.0) / 1000.0
    last_frame = now
    @stall.land(flight.landed_by(@seconds_falling))
  }
}
