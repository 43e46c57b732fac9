// The canvas's colors, and the strokes that all its parts use. style.css has the same colors.
import browser
import math { tau }
import ../board { Bin }
import ../panel { Kind, Mood }
import ./layout { Point }

pub type Pen = CanvasRenderingContext2D

pub const night = "#17112b"
pub const cream = "#fff4dc"
pub const brass = "#ffd166"
pub const steel = "#aab4c4"

pub table kind_color(kind: Kind) -> Str {
  :a => "#ffa143"
  :b => "#5cb2ff"
}

pub table mood_color(mood: Mood) -> Str {
  :stingy   => "#f7708a"
  :fair     => "#bdb5d6"
  :generous => "#56dda3"
}

pub fn bin_color(bin: Bin) -> Str {
  mood_color(if bin == :losing { :stingy } else { :generous })
}

pub fn disc(pen: Pen, center: Point, radius: F64, color: Str) {
  pen.fill_style = color
  pen.begin_path()
  pen.arc(center.x, center.y, radius, 0, tau)
  pen.fill()
}

// One of the colors above, made partly clear.
pub fn faded(color: Str, opacity: F64) -> Text {
  "{color}{(255.0 * opacity).to_int_clamped(0, 255).hex(2)}"
}
