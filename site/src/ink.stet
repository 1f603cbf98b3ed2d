// Small things to do with a canvas's pen, in units of the wire's radius.
import browser
import math { tau }
import ./point { Point }

pub type Pen = CanvasRenderingContext2D

// Browsers round or refuse a font that's a fraction of a pixel high, so text is set this many times
// too large, and then scaled down.
const text_scale = 400.0

pub fn trace_line(pen: Pen, points: [Point]) {
  pen.begin_path()
  for at in points { pen.line_to(at.x, at.y) }
}

pub fn trace_circle(pen: Pen, center: Point, radius: F64) {
  pen.begin_path()
  pen.arc(center.x, center.y, radius, 0, tau)
}

pub fn stroke(pen: Pen, color: Str, width: F64) {
  pen.stroke_style = color
  pen.line_width = width
  pen.stroke()
}

pub fn dot(pen: Pen, center: Point, radius: F64, color: Str) {
  trace_circle(pen, center, radius)
  pen.fill_style = color
  pen.fill()
}

// A canvas can't be asked what's written on it, so text goes through a port, where a test can read
// it.
pub port Lettering {
  write(pen: Pen, text: Str, center: Point, size: F64, color: Str)
}

pub data CanvasLettering {}

pub CanvasLettering is Lettering {
  fn write(self, pen: Pen, text: Str, center: Point, size: F64, color: Str) {
    pen.save()
    pen.translate(center.x, center.y)
    pen.scale(1.0 / text_scale, 1.0 / text_scale)

    // Without its bars, the letter I would read as a 1 beside a figure.
    family = if text == "I" {
      "ui-monospace, monospace"
    } else {
      "ui-rounded, system-ui, sans-serif"
    }

    pen.font = "600 {(size * text_scale).round()}px {family}"
    pen.text_align = :center
    pen.text_baseline = :middle

    // A dark edge keeps a label legible while a spark flies behind it.
    pen.stroke_style = "rgb(16 14 44 / 0.45)"
    pen.line_width = 4
    pen.stroke_text(text, 0, 0)
    pen.fill_style = color
    pen.fill_text(text, 0, 0)
    pen.restore()
  }
}
