// Where things are on the canvas, in CSS pixels. The board stretches sideways to fit, but its rows
// keep their height, so that they line up with the controls beside them.
import ../board { Board, row_count, widest_aim }

pub const chute_height = 64.0
pub const row_height = 31.0
pub const tray_top = chute_height + F64(row_count) * row_height + 12.0
pub const tray_floor = tray_top + 128.0
pub const height = tray_floor + 76.0

// The tray's outer wall reaches this column when the chute is aimed furthest.
pub const last_column = widest_aim + row_count + 1
pub const column_count = 2 * last_column + 1

pub const ball_radius = 2.8

// How hard a ball bounces off a peg.
const bounce = 15.0

pub data Point { x: F64, y: F64 }

pub fn Point.toward(self, other: Point, share: F64) -> Point {
  Point { x: @x + (other.x - @x) * share, y: @y + (other.y - @y) * share }
}

pub data Layout { width: F64 }

pub fn Layout.column_width(self) -> F64 { @width / F64(column_count) }

pub fn Layout.x(self, column: Int) -> F64 { @width / 2.0 + F64(column) * @column_width() }

pub fn Layout.peg_radius(self) -> F64 { min(9.5, 0.72 * @column_width()) }

pub fn row_top(row: Int) -> F64 { chute_height + F64(row) * row_height }

pub fn row_at(y: F64) -> Int? {
  row = try ((y - chute_height) / row_height).floor().to_int()
  if 0 <= row < row_count { row } else { none }
}

pub fn Layout.peg(self, row: Int, column: Int) -> Point {
  Point { x: @x(column), y: row_top(row) + 0.55 * row_height }
}

// Where a ball touches down on a peg. Below the last row, it's the mouth of a pocket.
pub fn Layout.perch(self, board: Board, row: Int, rights: Int) -> Point {
  peg = @peg(row, board.column(row, rights))
  Point { x: peg.x, y: peg.y - @peg_radius() - ball_radius }
}

// The arc from one peg to the next, as a quadratic curve.
pub data Hop { from: Point, control: Point, to: Point }

pub fn Hop.at(self, share: F64) -> Point {
  @from.toward(@control, share).toward(@control.toward(@to, share), share)
}

pub fn Layout.hop(self, board: Board, row: Int, rights: Int, next_rights: Int) -> Hop {
  (from, to) = (@perch(board, row, rights), @perch(board, row + 1, next_rights))
  Hop { from, control: Point { x: from.toward(to, 0.62).x, y: from.y - bounce }, to }
}
