// Paints one frame of the page's canvas.
import browser
import ./curve { Curve }
import ./forecast { Forecast, Label }
import ./ink { Pen }
import ./overlay { Overlay }
import ./paint_foam { paint_bubble, paint_film, paint_wire }
import ./paint_marks {
  paint_arrow, paint_chosen_bubble, paint_chosen_film, paint_hinted_film, paint_label, paint_plate,
}
import ./paint_sparks { paint_spark }
import ./plates { Plate }
import ./sparks { Spark }
import ./shape { Shape }
import ./sketch { Sketch }
import ./turn { Pop, can_pop, pop_of }
import ./walls { Name, Wall }

// The canvas shows this far from the center each way, which leaves a margin round the wire.
pub const reach = 1.08

// The pop that the player is thinking of, and the one that a hint suggests. In the workshop, it's
// the bubble that's chosen, or the side that's pointed at and the one where a split begins.
pub data Marks {
  aim: Pop? = none,
  hint: Pop? = none,
  bubble: Name? = none,
  side: Wall? = none,
  first_side: Wall? = none,
}

pub fn paint(pen: Pen, drawing: Sketch, marks: Marks, flying: [Spark], seconds: F64) {
  clear(pen)

  outlook = Forecast(drawing.foam, marks.aim)
  bubbles = drawing.foam.bubbles().map(name => (drawing.shape_of(name), outlook.label_for(name)))
  for (region, label) in bubbles { paint_bubble(pen, region, label, seconds) }

  paint_films(pen, drawing, outlook.pop, marks.hint)
  paint_wire(pen)
  paint_choices(pen, drawing, marks)

  overlay = overlay_for(bubbles, drawing.curves, outlook, pen.canvas.client_width)
  for arrow in overlay.arrows { paint_arrow(pen, arrow) }
  for plate in overlay.plates { paint_plate(pen, plate) }
  for spark in flying { paint_spark(pen, spark) }
  for plate in overlay.plates { paint_label(pen, plate) }
}

// `width` is the canvas's, in the screen's pixels. It's 0 while the page has no room at all.
pub fn overlay_for(
  bubbles: [(Shape, Label)],
  curves: [Curve],
  outlook: Forecast,
  width: Int,
) -> Overlay {
  pixel = 2.0 * reach / F64(max(width, 1))
  var plates = List<Plate>()
  for (region, label) in bubbles {
    // An emptied bubble is too small to write in.
    if label.air != 0 { plates.push(Plate(region, label, pixel)) }
  }

  Overlay(plates, curves, outlook, reach)
}

fn clear(pen: Pen) {
  half = F64(pen.canvas.width) / 2.0
  pen.set_transform(half / reach, 0, 0, half / reach, half, half)
  pen.clear_rect(-reach, -reach, 2.0 * reach, 2.0 * reach)
  pen.line_cap = :round
  pen.line_join = :round
}

// These go over the wire, since a stretch of it may be among them.
fn paint_choices(pen: Pen, drawing: Sketch, marks: Marks) {
  if marks.bubble is some(name) and drawing.foam.air.has(name) {
    paint_chosen_bubble(pen, drawing.shape_of(name))
  }

  for curve in drawing.curves {
    if marks.first_side == curve.wall {
      paint_hinted_film(pen, curve)
    } else if marks.side == curve.wall {
      paint_chosen_film(pen, curve)
    }
  }
}

fn paint_films(pen: Pen, drawing: Sketch, chosen: Pop?, hint: Pop?) {
  for film in drawing.curves {
    pop = pop_of(film.wall) else continue
    if hint == pop { paint_hinted_film(pen, film) }
    if chosen == pop {
      paint_chosen_film(pen, film)
    } else if hint != pop {
      paint_film(pen, film, can_pop(drawing.foam, pop))
    }
  }
}
