// How high a number of balls stands in a pocket. The forecast and the balls share one scale.
import ./layout { Layout, Point, ball_radius, tray_floor, tray_top }

// A pocket has room for this many at the usual scale, which shrinks only for a taller pile.
const usual_room = 150.0

pub data Scale { pixels_per_ball: F64 }

pub fn Scale.fitting(tallest: F64) -> Scale {
  Scale { pixels_per_ball: (tray_floor - tray_top - 8.0) / max(usual_room, tallest) }
}

pub fn Scale.top_of(self, balls: F64) -> F64 { tray_floor - balls * @pixels_per_ball }

// Where a ball comes to rest in the pocket at `column`, on top of `earlier` others.
pub fn Scale.resting_place(self, space: Layout, column: Int, earlier: Int) -> Point {
  room = 2.0 * space.column_width() - 6.0
  per_layer = (room / (2.0 * ball_radius)).round().to_int_clamped(1, 8)
  (layer, place) = (earlier / per_layer, earlier % per_layer)
  stagger = if layer % 2 == 0 { 0.25 } else { 0.75 }
  Point {
    x: space.x(column) + room * ((F64(place) + stagger) / F64(per_layer) - 0.5),
    y: @top_of(F64(layer * per_layer)) - ball_radius,
  }
}
