// Finds the film that the player means.
import ./curve { Curve }
import ./point { Point }
import ./walls { Wall }

// A film this near the pointer counts as pointed at. It's about a fingertip on a phone.
const pointer_reach = 0.12

pub fn film_near(curves: [Curve], at: Point) -> Wall? {
  nearest = try films(curves).min_by(film => distance(film, at))
  if distance(nearest, at) <= pointer_reach { nearest.wall } else { none }
}

fn films(curves: [Curve]) -> List<Curve> { curves.filter(curve => curve.wall.is_film()) }

fn distance(film: Curve, at: Point) -> F64 {
  film.beads.map(bead => bead.at.distance_to(at)).min() else F64.infinity()
}
