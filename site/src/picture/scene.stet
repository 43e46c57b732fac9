// Paints the whole board, from the back to the front.
import browser
import ../ball { ticket_count }
import ../board { Bin, Board, row_count }
import ../bolts { Bolts, bolt_in }
import ../cascade { Cascade, ball_count }
import ../figures { expected_balls, percent }
import ../forecast { chance, spread }
import ./balls
import ./flight
import ./ink { Pen }
import ./layout { Layout }
import ./lettering { Lettering }
import ./pegs
import ./pile { Scale }
import ./tray

pub fn paint(
  pen: Pen,
  space: Layout,
  board: Board,
  bolts: Bolts?,
  cascade: Cascade?,
  seconds: F64,
  hides_forecast: Bool,
) {
  // A hidden forecast mustn't set the scale of the piles either.
  expected = if hides_forecast { List<F64>() } else { spread(board, row_count).map(expected_balls) }
  scale = Scale.fitting(max(expected.max() else 0.0, F64(cascade?.in_pocket.max() else 0)))
  is_falling = cascade is some(released) and not released.is_over()

  Lettering.wipe(pen, space)
  for row in 0..row_count {
    pegs.paint_panel(pen, space, board, row)
    if bolt_in(bolts, row) is not none { pegs.paint_bolts(pen, space, row) }
  }

  for bin in Bin.all {
    tray.paint_bin(
      pen,
      space,
      board,
      bin,
      sign(board, bin, cascade, hides_forecast: hides_forecast),
    )
  }

  tray.paint_plumb_line(pen, space, board)

  // The streams fade while there are real balls to watch.
  pen.global_alpha = if is_falling { 0.3 } else { 1.0 }
  pegs.paint_streams(pen, space, board)
  pen.global_alpha = 1
  pegs.paint_pegs(pen, space, board)
  if cascade is some(released) {
    balls.paint(pen, space, board, released, seconds, scale)
    tray.paint_counts(pen, space, board, released.in_pocket)
  }

  tray.paint_expected(pen, space, board, expected, scale)
  pegs.paint_chute(pen, space, board, left_in_chute(cascade, seconds))
}

// A bin shows its chance until there are balls to count.
fn sign(board: Board, bin: Bin, cascade: Cascade?, hides_forecast: Bool = false) -> Text {
  word = if bin == :losing { "LOSE" } else { "WIN" }
  if cascade is some(released) { return "{word}  {released.in_bin(bin)}" }
  if hides_forecast { word } else { "{word}  {percent(chance(board, bin), ticket_count)}" }
}

fn left_in_chute(cascade: Cascade?, seconds: F64) -> Int {
  released = cascade else return ball_count
  if released.is_over() { 0 } else { ball_count - flight.released_by(seconds) }
}
