// Finds a place for the arrow of each leak in a preview.
import ./curve { Curve }
import ./forecast { Forecast }
import ./point { Point }
import ./rect { Rect }

// The corners of an arrow that points to the right.
const pattern = [
  (6.0, 0.0), (0.5, 3.2), (0.5, 0.9), (-5.0, 0.9), (-5.0, -0.9), (0.5, -0.9), (0.5, -3.2),
]

// An arrow's dark edge is this wide.
pub const edge = 0.006

// How an arrow may be drawn, with the best choices first. A share is of the way along its film, and
// a lead is how far the pattern is moved forward, which is never so far that it leaves the film.
const scales = [0.007, 0.005]
const shares = [0.5, 0.42, 0.58, 0.34, 0.66, 0.26, 0.74, 0.18, 0.82, 0.11, 0.89, 0.05, 0.95]
const leads = [0.0, 2.5, -3.0, 5.0, -6.0]

pub data Arrow { corners: List<Point>, rect: Rect }

// Each arrow keeps off the rectangles that are taken, and off the other arrows, as well as it can.
pub fn arrows_for(curves: [Curve], outlook: Forecast, take taken: List<Rect>) -> List<Arrow> {
  var arrows = List<Arrow>()
  for film in curves {
    // A spliced wall keeps the id and the direction of one of its pieces, so its arrow goes on that
    // one.
    leak = outlook.leaks.first_where(it => it.film == film.wall.id) else continue
    is_leftward = outlook.foam.walls.any(wall => wall.id == leak.film and wall.left == leak.to)
    arrow = clearest_arrow(film, is_leftward, taken)
    taken.push(arrow.rect)
    arrows.push(arrow)
  }

  arrows
}

fn clearest_arrow(film: Curve, is_leftward: Bool, taken: [Rect]) -> Arrow {
  var crowded = List<(Arrow, F64)>()
  for scale in scales {
    for share in shares {
      for lead in leads {
        arrow = arrow_at(film, is_leftward, scale, share, lead)
        overlap = taken.sum(rect => arrow.rect.way_off(rect)?.length() else 0.0)
        if overlap == 0.0 { return arrow }
        crowded.push((arrow, overlap))
      }
    }
  }

  (best, _) = crowded.min_by(((_, overlap)) => overlap) else panic("an arrow has no places")
  best
}

// An arrow across a film, which points into the bubble that gains.
fn arrow_at(film: Curve, is_leftward: Bool, scale: F64, share: F64, lead: F64) -> Arrow {
  along = (film.bead_at(share + 0.05).at - film.bead_at(share - 0.05).at).direction()
  forward = along.turned_left() * (if is_leftward { 1.0 } else { -1.0 })
  middle = film.bead_at(share).at
  corners = pattern.map(((x, y)) => middle + (forward * (x + lead) + along * y) * scale)
  Arrow { rect: Rect.around(corners, edge), corners }
}
