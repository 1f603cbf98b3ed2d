// A first drawing of a new foam, with straight films. It spaces the wire's junctions evenly, and
// puts each other junction at the average of its three neighbors. Tutte showed that no films cross.
import math { tau }
import ./curve { Bead, Curve }
import ./point { Point }
import ./walls { Wall }

const averaging_rounds = 200

pub fn lay_out(walls: [Wall]) -> List<Curve> {
  pinned = places_on_wire(walls)
  var places = copy pinned
  for _ in 0..averaging_rounds {
    places = averaged(walls, places)
    for junction, at in pinned { places[junction] = at }
  }

  walls.map(wall => {
    (from, to) = (place_of(places, wall.from), place_of(places, wall.to))
    if wall.is_film() {
      Curve.straight(wall, from, to)
    } else {
      Curve.along_wire(wall, Bead { at: from }, Bead { at: to })
    }
  })
}

pub fn places_on_wire(walls: [Wall]) -> Map<Int, Point> {
  wire = walls.filter(wall => not wall.is_film())
  var places = Map<Int, Point>(), stretch = wire[0]
  for i in 0..wire.size {
    // The first stretch is centered at the top.
    places[stretch.from] = Point.at_angle(tau * ((F64(i) - 0.5) / F64(wire.size) - 0.25))
    stretch = wire.first_where(next => next.from == stretch.to) else panic("the wire is broken")
  }

  places
}

fn averaged(walls: [Wall], places: Map<Int, Point>) -> Map<Int, Point> {
  var next = Map<Int, Point>()
  for wall in walls {
    next.get_or_insert(wall.from, Point {}) += place_of(places, wall.to) / 3.0
    next.get_or_insert(wall.to, Point {}) += place_of(places, wall.from) / 3.0
  }

  next
}

// A junction starts in the middle.
fn place_of(places: Map<Int, Point>, junction: Int) -> Point { places.get(junction) else Point {} }
