// The figures on the canvas are the posted odds and the result. A canvas can't be asked what it
// says, so they're all written through a port, where a test can read them back.
import browser
import ./ink { Pen, night }
import ./layout { Layout, Point, height }

pub data Label { text: Text, center: Point, size: F64, color: Text }

pub port Lettering {
  // Paints over the whole canvas, and so over every label.
  wipe(pen: Pen, space: Layout)
  write(pen: Pen, label: Label)
}

pub fn label(pen: Pen, text: Str, center: Point, size: F64, color: Str) {
  Lettering.write(pen, Label { text, center, size, color })
}

pub data CanvasLettering {}

pub CanvasLettering is Lettering {
  fn wipe(self, pen: Pen, space: Layout) {
    pen.fill_style = night
    pen.fill_rect(0, 0, space.width, height)
  }

  fn write(self, pen: Pen, label: Label) {
    pen.font = "700 {label.size}px Arial, sans-serif"
    pen.text_align = :center
    pen.text_baseline = :alphabetic
    pen.fill_style = label.color
    pen.fill_text(label.text, label.center.x, label.center.y + 0.36 * label.size)
  }
}
