// How high a number of balls stands in a pocket. The forecast and the balls share one scale.
import ./layout { tray_floor, tray_top }

// A pocket has room for this many at the usual scale, which shrinks only for a taller pile.
const usual_room = 150.0

pub data Scale { pixels_per_ball: F64 }

pub fn Scale.fitting(tallest: F64) -> Scale {
  Scale { pixels_per_ball: (tray_floor - tray_top - 8.0) / max(usual_room, tallest) }
}

pub fn Scale.top_of(self, balls: F64) -> F64 { tray_floor - balls * @pixels_per_ball }
