// Paints one frame of the page's canvas.
import browser
import ./paint_foam { paint_bubble, paint_film, paint_label, paint_wire }
import ./ink { Pen }
import ./shape { shape_of }
import ./sketch { Sketch }
import ./turn { can_pop, pop_of }

// The canvas shows this far from the center each way, which leaves a margin round the wire.
pub const reach = 1.08

pub fn paint(pen: Pen, sketch: Sketch, seconds: F64) {
  half = F64(pen.canvas.width) / 2.0
  pen.set_transform(half / reach, 0, 0, half / reach, half, half)
  pen.clear_rect(-reach, -reach, 2.0 * reach, 2.0 * reach)
  pen.line_cap = :round
  pen.line_join = :round

  foam = sketch.foam
  shapes = Map.of(foam.bubbles(), bubble => (bubble, shape_of(sketch.curves, bubble)))
  for bubble, shape in shapes {
    paint_bubble(pen, shape, foam.sides_of(bubble), 0.35 * seconds + F64(Int(bubble)))
  }

  for curve in sketch.curves {
    if pop_of(curve.wall) is some(pop) { paint_film(pen, curve, can_pop(foam, pop)) }
  }

  paint_wire(pen)
  for bubble, shape in shapes {
    paint_label(
      pen,
      shape,
      bubble,
      foam.air_in(bubble),
      foam.sides_of(bubble).with_noun("side", "sides"),
    )
  }
}
