// Paints what's written over the foam: the labels, the chosen film and the arrows of its leaks.
import browser
import ./curve { Curve }
import ./forecast { Label }
import ./ink { Lettering, Pen, stroke, trace_line }
import ./point { Point }
import ./shape { Shape }

const gaining = "#a6ffcf"
const losing = "#ffd479"

// The corners of an arrow that points to the right.
const arrow = [
  (6.0, 0.0), (0.5, 3.2), (0.5, 0.9), (-5.0, 0.9), (-5.0, -0.9), (0.5, -0.9), (0.5, -3.2),
]

const arrow_scale = 0.007

pub fn paint_label(pen: Pen, shape: Shape, label: Label) {
  // An emptied bubble is too small to write in.
  if label.air == 0 { return }

  size = (shape.inner_radius() * 0.7).clamp(0.085, 0.135)
  small = max(size * 0.4, 0.05)
  center = shape.heart - Point { y: size * 0.16 }
  Lettering.write(pen, label.caption, center + Point { y: size * 0.76 }, small, "#ffffffd8")

  air = label.air else {
    Lettering.write(pen, "{label.name}", center + Point { y: size * 0.15 }, small, "#ffffffb0")
    return
  }

  half_width = size * 0.36 * F64("{air}".size)
  Lettering.write(pen, "{air}", center, size, "white")
  Lettering.write(
    pen,
    "{label.name}",
    center - Point { x: half_width + small * 0.65 },
    small,
    "#ffffffb0",
  )
  if label.gain != 0 {
    (sign, color) = if label.gain > 0 { ("+", gaining) } else { ("−", losing) }
    Lettering.write(
      pen,
      "{sign}{label.gain.abs()}",
      center + Point { x: half_width + small },
      small * 1.2,
      color,
    )
  }
}

pub fn paint_chosen_film(pen: Pen, film: Curve) {
  trace_line(pen, film.points())
  stroke(pen, "rgb(255 212 121 / 0.35)", 0.05)
  stroke(pen, "#231a33", 0.026)
  pen.set_line_dash([0.014, 0.026])
  stroke(pen, "#ffd479", 0.013)
  pen.set_line_dash(List<F64>())
}

pub fn paint_hinted_film(pen: Pen, film: Curve) {
  trace_line(pen, film.points())
  for width in [0.085, 0.06, 0.04] { stroke(pen, "rgb(70 255 150 / 0.25)", width) }
  stroke(pen, "#7dffb5", 0.018)
}

// An arrow across the middle of a film, which points into the bubble that gains.
pub fn paint_arrow(pen: Pen, film: Curve, is_leftward: Bool) {
  along = (film.bead_at(0.55).at - film.bead_at(0.45).at).direction()
  forward = along.turned_left() * (if is_leftward { 1.0 } else { -1.0 })
  trace_line(pen, arrow.map(((x, y)) => film.middle() + (forward * x + along * y) * arrow_scale))
  pen.close_path()
  stroke(pen, "#171433", 0.012)
  pen.fill_style = "white"
  pen.fill()
}
