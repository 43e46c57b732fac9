// Paints the chute, the panels and their pegs, and the streams in which balls are expected to fall.
import browser
import ../board { Board, row_count }
import ../forecast { spread }
import ../panel { mood_of }
import ./ink { Pen, cream, disc, faded, kind_color, mood_color, night, steel }
import ./layout { Hop, Layout, Point, chute_height, last_column, row_height, row_top }
import ./lettering { label }

pub fn paint_panel(pen: Pen, space: Layout, board: Board, row: Int) {
  kind = board.order[row]
  panel = board.pair.panel(kind)
  bottom = row_top(row + 1) - 1.0
  pen.fill_style = faded(kind_color(kind), 0.07)
  pen.fill_rect(0, row_top(row) + 1.0, space.width, row_height - 2.0)

  // The sawtooth is a graph of the odds. It begins and ends just out of sight.
  edge = last_column + 1
  pen.begin_path()
  pen.move_to(space.x(-edge), bottom)
  for column in -edge..=edge {
    pen.line_to(space.x(column), bottom - row_height * F64(panel.odds_at(column)) / 10.0)
  }

  pen.line_to(space.x(edge), bottom)
  pen.fill_style = faded(kind_color(kind), 0.24)
  pen.fill()
  pen.stroke_style = faded(kind_color(kind), 0.5)
  pen.line_width = 1
  pen.stroke()

  for column in -last_column..=last_column {
    disc(pen, space.peg(row, column), 1.8, faded(mood_color(mood_of(panel.odds_at(column))), 0.55))
  }
}

// A bolted row has a steel strap across it, with a bolt's head at each end.
pub fn paint_bolts(pen: Pen, space: Layout, row: Int) {
  top = row_top(row)
  pen.fill_style = faded(steel, 0.2)
  pen.fill_rect(0, top, space.width, row_height)
  pen.fill_style = steel
  for y in [top, top + row_height - 1.0] { pen.fill_rect(0, y, space.width, 1) }
  radius = space.peg_radius() - 1.0
  for x in [radius + 2.0, space.width - radius - 2.0] {
    center = Point { x, y: top + row_height / 2.0 }
    disc(pen, center, radius + 1.5, night)
    disc(pen, center, radius, steel)
    pen.fill_style = night
    pen.fill_rect(x - radius, center.y - 1.0, 2.0 * radius, 2)
  }
}

// Only the pegs that a ball can reach from this aim are drawn in full, with their odds.
pub fn paint_pegs(pen: Pen, space: Layout, board: Board) {
  radius = space.peg_radius()
  for row in 0..row_count {
    for rights in 0..=row {
      center = space.peg(row, board.column(row, rights))
      odds = board.odds(row, rights)
      disc(pen, center, radius + 1.5, night)
      disc(pen, center, radius, mood_color(mood_of(odds)))
      label(pen, "{odds}", center, radius + 3.0, night)
    }
  }
}

pub fn paint_streams(pen: Pen, space: Layout, board: Board) {
  for row in 0..row_count {
    arriving = spread(board, row)
    for rights, tickets in arriving {
      share = F64(tickets) / F64(arriving.sum())
      to_right = share * F64(board.odds(row, rights)) / 10.0
      paint_stream(pen, space, space.hop(board, row, rights, rights), share - to_right)
      paint_stream(pen, space, space.hop(board, row, rights, rights + 1), to_right)
    }
  }
}

fn paint_stream(pen: Pen, space: Layout, hop: Hop, share: F64) {
  pen.line_cap = :round
  pen.line_width = 0.8 + space.peg_radius() * share.sqrt()
  pen.stroke_style = faded(cream, min(0.5, 1.2 * share.sqrt()))
  pen.begin_path()
  pen.move_to(hop.from.x, hop.from.y)
  pen.quadratic_curve_to(hop.control.x, hop.control.y, hop.to.x, hop.to.y)
  pen.stroke()
}

pub fn paint_chute(pen: Pen, space: Layout, board: Board, balls_left: Int) {
  x = space.x(board.aim)
  mouth = chute_height - 14.0
  shine = pen.create_linear_gradient(x - 30.0, 0, x + 30.0, 0)
  shine.add_color_stop(0, "#c98a2b")
  shine.add_color_stop(0.4, "#ffe9ad")
  shine.add_color_stop(1, "#c98a2b")
  pen.fill_style = shine
  pen.begin_path()
  right_side = [(30.0, 8.0), (26.0, 26.0), (7.0, 40.0), (7.0, mouth)]
  for (reach, y) in right_side { pen.line_to(x + reach, y) }
  for (reach, y) in reverse right_side { pen.line_to(x - reach, y) }
  pen.fill()
  label(pen, "{balls_left}", Point { x, y: 20.0 }, 14.0, night)
}
