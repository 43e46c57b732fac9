// Paints the two bins, their pockets, and the number of balls that each pocket expects.
import browser
import ../board { Bin, Board, pocket_count, row_count }
import ./ink { Pen, bin_color, brass, cream, faded, night }
import ./layout { Layout, Point, chute_height, tray_floor, tray_top }
import ./lettering { label }
import ./pile { Scale }

pub fn paint_bin(pen: Pen, space: Layout, board: Board, bin: Bin, sign: Str) {
  first_wall = if bin == :losing { board.aim - pocket_count } else { board.aim }
  left = space.x(first_wall)
  width = space.x(first_wall + pocket_count) - left
  glow = pen.create_linear_gradient(0, tray_top, 0, tray_floor)
  glow.add_color_stop(0, faded(bin_color(bin), 0.0))
  glow.add_color_stop(1, faded(bin_color(bin), 0.2))
  pen.fill_style = glow
  pen.fill_rect(left, tray_top, width, tray_floor - tray_top)

  pen.fill_style = faded(bin_color(bin), 0.4)
  for wall in 0..=pocket_count by 2 {
    pen.fill_rect(space.x(first_wall + wall) - 0.5, tray_top, 1, tray_floor - tray_top)
  }

  pen.fill_style = bin_color(bin)
  pen.fill_rect(left, tray_floor, width, 2)
  pen.begin_path()
  (top, height) = if is_cramped(space) {
    (tray_floor + 50.0, 23.0)
  } else {
    (tray_floor + 41.0, 27.0)
  }

  pen.round_rect(left + 2.0, top, width - 4.0, height, 6)
  pen.fill()
  label(pen, sign, Point { x: left + width / 2.0, y: top + height / 2.0 }, 15.0, night)
}

// The line hangs from the chute, and divides the losing side from the winning one.
pub fn paint_plumb_line(pen: Pen, space: Layout, board: Board) {
  pen.stroke_style = faded(cream, 0.6)
  pen.line_width = 1.5
  pen.set_line_dash([3, 5])
  pen.begin_path()
  pen.move_to(space.x(board.aim), chute_height)
  pen.line_to(space.x(board.aim), tray_top)
  pen.stroke()
  pen.set_line_dash(List<Int>())
  pen.fill_style = cream
  pen.fill_rect(space.x(board.aim) - 1.0, tray_top, 2, tray_floor - tray_top + 2.0)
}

// Outlines the pile that each pocket expects, and writes its size underneath.
pub fn paint_expected(pen: Pen, space: Layout, board: Board, expected: [F64], scale: Scale) {
  half_width = space.column_width() - 2.0
  for pocket, balls in expected {
    x = space.x(board.column(row_count, pocket))
    top = scale.top_of(balls)
    pen.fill_style = faded(brass, 0.16)
    pen.fill_rect(x - half_width, top, 2.0 * half_width, tray_floor - top)
    pen.fill_style = night
    pen.fill_rect(x - half_width, top - 2.5, 2.0 * half_width, min(5.0, tray_floor - top))
    pen.fill_style = brass
    pen.fill_rect(x - half_width, top - 1.5, 2.0 * half_width, 3)

    figure = balls.to_fixed(if half_width < 16.0 { 0 } else { 1 })
    (down, size) = if is_cramped(space) { (32.0 + stagger(pocket), 12.0) } else { (29.0, 11.0) }
    label(pen, figure, Point { x, y: tray_floor + down }, size, brass)
  }
}

pub fn paint_counts(pen: Pen, space: Layout, board: Board, in_pocket: [Int]) {
  for pocket, count in in_pocket {
    down = if is_cramped(space) { 10.0 + stagger(pocket) } else { 13.0 }
    center = Point { x: space.x(board.column(row_count, pocket)), y: tray_floor + down }
    label(pen, "{count}", center, 12.0, cream)
  }
}

// On a phone, a pocket is too narrow for three digits that can be read. So the figures take turns
// on two lines, where each has the width of two pockets.
fn is_cramped(space: Layout) -> Bool { space.column_width() < 13.0 }

fn stagger(pocket: Int) -> F64 { 10.0 * F64(pocket % 2) }
