// Paints the whole board, from the back to the front.
import browser
import ../board { Board, row_count }
import ../figures { expected_balls }
import ../forecast { spread }
import ./ink { Pen, night }
import ./layout { Layout, height }
import ./pegs
import ./pile { Scale }
import ./tray

pub fn paint(pen: Pen, space: Layout, board: Board) {
  expected = spread(board, row_count).map(expected_balls)
  scale = Scale.fitting(expected.max() else 0.0)

  pen.fill_style = night
  pen.fill_rect(0, 0, space.width, height)
  for row in 0..row_count { pegs.paint_panel(pen, space, board, row) }
  tray.paint_bin(pen, space, board, :losing, "LOSE")
  tray.paint_bin(pen, space, board, :winning, "WIN")
  tray.paint_plumb_line(pen, space, board)
  pegs.paint_streams(pen, space, board)
  pegs.paint_pegs(pen, space, board)
  tray.paint_expected(pen, space, board, expected, scale)
  pegs.paint_chute(pen, space, board)
}
