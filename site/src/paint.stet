// Paints one frame of the page's canvas.
import browser
import ./curve { Curve }
import ./forecast { Forecast }
import ./ink { Pen }
import ./paint_foam { paint_bubble, paint_film, paint_wire }
import ./paint_marks { paint_arrow, paint_chosen_film, paint_hinted_film, paint_label }
import ./paint_sparks { paint_spark }
import ./sparks { Spark }
import ./shape { shape_of }
import ./sketch { Sketch }
import ./turn { Pop, can_pop, pop_of }

// The canvas shows this far from the center each way, which leaves a margin round the wire.
pub const reach = 1.08

// The pop that the player is thinking of, and the one that a hint suggests.
pub data Marks { aim: Pop?, hint: Pop? }

pub fn paint(pen: Pen, drawing: Sketch, marks: Marks, flying: [Spark], seconds: F64) {
  clear(pen)

  outlook = Forecast(drawing.foam, marks.aim)
  bubbles =
    drawing.foam.bubbles().map(name => (shape_of(drawing.curves, name), outlook.label_for(name)))
  for (region, label) in bubbles { paint_bubble(pen, region, label, seconds) }

  paint_films(pen, drawing, outlook.pop, marks.hint)
  paint_wire(pen)
  paint_arrows(pen, drawing.curves, outlook)
  for spark in flying { paint_spark(pen, spark) }
  for (region, label) in bubbles { paint_label(pen, region, label) }
}

fn clear(pen: Pen) {
  half = F64(pen.canvas.width) / 2.0
  pen.set_transform(half / reach, 0, 0, half / reach, half, half)
  pen.clear_rect(-reach, -reach, 2.0 * reach, 2.0 * reach)
  pen.line_cap = :round
  pen.line_join = :round
}

fn paint_films(pen: Pen, drawing: Sketch, chosen: Pop?, hint: Pop?) {
  for film in drawing.curves {
    pop = pop_of(film.wall) else continue
    if hint == pop { paint_hinted_film(pen, film) }
    if chosen == pop {
      paint_chosen_film(pen, film)
    } else if hint != pop {
      paint_film(pen, film, can_pop(drawing.foam, pop))
    }
  }
}

// A spliced wall keeps the id and the direction of one of its pieces, so its arrow goes on that
// one.
fn paint_arrows(pen: Pen, curves: [Curve], outlook: Forecast) {
  for film in curves {
    leak = outlook.leaks.first_where(it => it.film == film.wall.id) else continue
    is_leftward = outlook.foam.walls.any(wall => wall.id == leak.film and wall.left == leak.to)
    paint_arrow(pen, film, is_leftward)
  }
}
