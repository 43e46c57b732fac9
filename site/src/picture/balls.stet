// Paints the balls that are falling, and those that have landed.
import ../board { Board, pocket_count, row_count }
import ../cascade { Cascade }
import ./flight
import ./ink { Pen, cream, disc, night }
import ./layout { Layout, ball_radius }
import ./pile { Scale }

pub fn paint(pen: Pen, space: Layout, board: Board, cascade: Cascade, seconds: F64, scale: Scale) {
  var piled = [0; pocket_count]
  for index, ball in cascade.balls {
    rest = scale.resting_place(space, board.column(row_count, ball.pocket), piled[ball.pocket])
    piled[ball.pocket] += 1
    hops = flight.hops_made(index, seconds)
    if index < cascade.landed {
      disc(pen, rest, ball_radius + 0.5, night)
      disc(pen, rest, ball_radius - 0.2, cream)
    } else if hops >= 0.0 {
      var center = flight.position(space, board, ball, hops, rest)

      // Each ball keeps a little to one side, so that those on one path don't hide each other.
      center.x += 0.3 * space.peg_radius() * (F64(index) * 2.4).sin()
      disc(pen, center, ball_radius + 1.5, night)
      disc(pen, center, ball_radius + 0.6, cream)
    }
  }
}
