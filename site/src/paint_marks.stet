// Paints what's written over the foam: the labels, the chosen film and the arrows of its leaks.
import browser
import ./arrows { Arrow }
import ./colors { hue_for }
import ./curve { Curve }
import ./ink { Lettering, Pen, stroke, trace_line }
import ./plates { Plate }
import ./rect { Rect }
import ./shape { Shape }

const gaining = "#a6ffcf"
const losing = "#ffd479"

// A plate has its bubble's color. Where it overhangs it has a rim too, so that it looks like a
// bulge of that bubble.
pub fn paint_plate(pen: Pen, plate: Plate) {
  hue = hue_for(plate.label.sides)
  trace_plate(pen, plate.rect)
  pen.fill_style = if plate.label.is_floating { "hsl({hue} 62% 29%)" } else { "hsl({hue} 42% 19%)" }
  pen.fill()

  pen.save()
  trace_line(pen, plate.shape.outline)
  pen.rect(-2, -2, 4, 4)
  pen.clip(:evenodd)
  trace_plate(pen, plate.rect)
  stroke(pen, "hsl({hue} 100% 78%)", 0.007)
  pen.restore()
}

fn trace_plate(pen: Pen, rect: Rect) {
  (corner, span) = (rect.center - rect.half, rect.half * 2.0)
  pen.begin_path()
  pen.round_rect(corner.x, corner.y, span.x, span.y, 0.024)
}

pub fn paint_label(pen: Pen, plate: Plate) {
  for piece in plate.pieces {
    color = match piece.part {
      :letter => "#d6f2ff"
      :air => "white"
      :gain => if plate.label.gain > 0 { gaining } else { losing }
      :caption => "#ffffffe8"
    }

    Lettering.write(pen, piece.text, plate.rect.center + piece.offset, piece.size, color)
  }
}

pub fn paint_chosen_film(pen: Pen, film: Curve) {
  trace_line(pen, film.points())
  stroke(pen, "rgb(255 212 121 / 0.35)", 0.05)
  stroke(pen, "#231a33", 0.026)
  pen.set_line_dash([0.014, 0.026])
  stroke(pen, "#ffd479", 0.013)
  pen.set_line_dash(List<F64>())
}

pub fn paint_chosen_bubble(pen: Pen, shape: Shape) {
  trace_line(pen, shape.outline)
  pen.close_path()
  stroke(pen, "rgb(255 212 121 / 0.35)", 0.05)
  stroke(pen, "#ffd479", 0.018)
}

pub fn paint_hinted_film(pen: Pen, film: Curve) {
  trace_line(pen, film.points())
  for width in [0.085, 0.06, 0.04] { stroke(pen, "rgb(70 255 150 / 0.25)", width) }
  stroke(pen, "#7dffb5", 0.018)
}

pub fn paint_arrow(pen: Pen, arrow: Arrow) {
  trace_line(pen, arrow.corners)
  pen.close_path()
  stroke(pen, "#171433", 2.0 * arrows.edge)
  pen.fill_style = "white"
  pen.fill()
}
