// The cabinet holds the canvas, and keeps it painted.
import browser
import ../board { spell }
import ../bolts { bolt_in }
import ../game
import ../picture/layout { Layout }
import ../picture/scene
import ./aim { AimControls }
import ./confetti { Confetti }
import ./rack { Rack }

pub view Cabinet() {
  <section id="cabinet" class="cabinet" aria-label="The board">
    <Rack/>
    <div class="glass">
      <Picture/>
      <AimControls/>
      if game.has_earned_prize { <Confetti/> }
    </div>
  </section>
}

view Picture() {
  var canvas: HTMLCanvasElement? = none
  var width = 0.0
  var pixel_ratio = 1.0
  var is_over_panel = false
  live in_pocket = game.cascade?.in_pocket

  fn watch(element: HTMLCanvasElement) {
    @canvas = element
    ResizeObserver(_ => @width = element.get_bounding_client_rect().width).observe(element)
    @pixel_ratio = window.device_pixel_ratio
    window.on_resize(_ => @pixel_ratio = window.device_pixel_ratio)
  }

  task repaint {
    restart on @width,
      @pixel_ratio,
      game.board,
      game.bolts,
      game.is_forecast_hidden,
      game.seconds_falling,
      @in_pocket

    pen = sharp_pen(@canvas else return, @width, @pixel_ratio) else return
    scene.paint(
      pen,
      Layout { width: @width },
      game.board,
      game.bolts,
      game.cascade,
      game.seconds_falling,
      game.is_forecast_hidden,
    )
  }

  // Clicking a panel is a shortcut for its tab in the rack, which the keyboard can reach.
  <div
    role="presentation"
    class.over-panel={@is_over_panel}
    on.pointermove={@is_over_panel = free_row_at(event.y) is not none}
    on.click={if free_row_at(event.y) is some(row) { game.swap_panel(row) }}
  >
    <canvas
      role="img"
      aria-label="A peg board, with its panels stacked {spell(game.board.order)}"
      style.height="{layout.height}px"
      on.mount={watch(element)}
    ></canvas>
  </div>
}

fn free_row_at(y: F64) -> Int? {
  row = try layout.row_at(y)
  if bolt_in(game.bolts, row) is none { row } else { none }
}

// Gives the canvas a pixel for each of the screen's, and returns a pen that draws in CSS pixels.
fn sharp_pen(canvas: HTMLCanvasElement, width: F64, ratio: F64) -> CanvasRenderingContext2D? {
  if width < 1.0 { return none }
  across = (width * ratio).round().to_int_clamped(1, 8192)
  down = (layout.height * ratio).round().to_int_clamped(1, 8192)
  if canvas.width != across or canvas.height != down {
    canvas.width = across
    canvas.height = down
  }

  pen = try canvas.get_context("2d")
  pen.set_transform(F64(across) / width, 0, 0, F64(down) / layout.height, 0, 0)
  pen
}
