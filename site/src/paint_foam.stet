// Paints the bubbles, their films and the wire.
import browser
import math { pi }
import ./colors { hue_for }
import ./curve { Curve }
import ./forecast { Label }
import ./ink { Pen, dot, stroke, trace_circle, trace_line }
import ./point { Point }
import ./shape { Shape }

const copper_shades: List<Text> = [
  "#b9703f", "#f0b98a", "#96522b", "#c98450", "#d9955f", "#ffe6c7", "#c47b47", "#8f4e29", "#b9703f",
]

// How bright a bubble's glint is at each share of a turn.
const glint_stops = [
  (0.06, 0.0), (0.125, 0.22), (0.19, 0.0), (0.52, 0.0), (0.625, 0.75), (0.73, 0.0),
]

// The goal is always about the floating bubbles, so those on the wire are fainter.
pub fn paint_bubble(pen: Pen, shape: Shape, label: Label, seconds: F64) {
  hue = hue_for(label.sides)
  swirl = 0.5 * seconds + F64(Int(label.name))
  lightness = if label.is_floating { 78 } else { 66 }
  sheen = pen.create_conic_gradient(swirl, shape.heart.x, shape.heart.y)
  for i, shift in [0, 30, 4, -28, 16, -20, 0] {
    sheen.add_color_stop(F64(i) / 6.0, "hsl({hue + shift} 100% {lightness}%)")
  }

  trace_line(pen, shape.outline)
  pen.fill_style = sheen
  pen.fill()
  paint_depth(pen, shape, hue, label.is_floating)
  paint_glint(pen, shape)
}

// Darkens the middle of the traced bubble, in an oval that has the bubble's own proportions, so
// that the sheen is left only round the rim.
fn paint_depth(pen: Pen, shape: Shape, hue: Int, is_floating: Bool) {
  oval = shape.oval()
  depth = pen.create_radial_gradient(0, 0, 0, 0, 0, 1.16)
  color: Text = if is_floating { "{hue} 64% 32%" } else { "232 50% 15%" }
  for (at, alpha) in [(0.1, 0.92), (0.45, 0.86), (0.68, 0.7), (0.85, 0.42), (1.0, 0.22)] {
    depth.add_color_stop(at, "hsl({color} / {alpha})")
  }

  pen.save()
  pen.translate(oval.center.x, oval.center.y)
  pen.rotate(oval.tilt)
  pen.scale(oval.long_radius, oval.short_radius)
  pen.fill_style = depth
  pen.fill()
  pen.restore()
}

// A reflection that follows the outline, on the side that faces a light at the upper left.
fn paint_glint(pen: Pen, shape: Shape) {
  (heart, count) = (shape.heart, shape.outline.size)
  inset = min(0.04, shape.inner_radius() / 4.0)
  rounded = List.filled_by(count, i => {
    var sum = Point {}
    for j in 0..7 { sum += shape.outline[(i + j) % count] }
    inward = (shape.outline[(i + 6) % count] - shape.outline[i]).turned_left().direction()
    sum / 7.0 + inward * inset
  })

  glint = pen.create_conic_gradient(0, heart.x, heart.y)
  for (turn, alpha) in glint_stops { glint.add_color_stop(turn, "rgb(255 255 255 / {alpha})") }

  trace_line(pen, rounded)
  pen.close_path()
  pen.stroke_style = glint
  pen.line_width = 0.014
  pen.stroke()
}

pub fn paint_film(pen: Pen, curve: Curve, can_pop: Bool) {
  trace_line(pen, curve.points())
  if can_pop {
    stroke(pen, "rgb(255 255 255 / 0.2)", 0.02)
    stroke(pen, "#f4fbff", 0.007)
  } else {
    stroke(pen, "#c5d0e6", 0.024)
    stroke(pen, "#222a45", 0.014)
  }
}

pub fn paint_wire(pen: Pen) {
  paint_handle(pen)

  copper = pen.create_conic_gradient(0, 0, 0)
  for i, color in copper_shades { copper.add_color_stop(F64(i) / 8.0, color) }

  trace_circle(pen, Point {}, 1.012)
  stroke(pen, "#2a160d", 0.042)
  pen.stroke_style = copper
  pen.line_width = 0.03
  pen.stroke()
  trace_circle(pen, Point { x: -0.004, y: -0.005 }, 1.012)
  stroke(pen, "rgb(255 240 220 / 0.5)", 0.006)
}

// The wire's two ends are twisted together, and fade away toward the lower left corner.
fn paint_handle(pen: Pen) {
  along = Point.at_angle(0.75 * pi)
  slant = along * 0.026 + along.turned_left() * 0.011
  for twist in 0..10 {
    middle = along * (1.04 + 0.046 * F64(twist))
    pen.global_alpha = min(1.0, F64(10 - twist) / 6.0)
    trace_line(pen, [middle - slant, middle + slant])
    stroke(pen, "#2a160d", 0.038)
    stroke(pen, "#b9703f", 0.028)
    stroke(pen, "#f0b98a", 0.008)
  }

  pen.global_alpha = 1
}
