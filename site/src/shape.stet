// The region that a bubble covers in the drawing.
import ./curve { Curve }
import ./point { Point }
import ./walls { Name }

// `heart` is a roomy spot inside the outline, where the bubble's label goes.
pub data Shape { outline: List<Point>, heart: Point }

pub data Oval { center: Point, tilt: F64, long_radius: F64, short_radius: F64 }

pub fn shape_of(curves: [Curve], bubble: Name) -> Shape {
  outline = outline_of(curves, bubble)
  var heart = widest_spot(outline)
  for _ in 0..16 { heart += way_inward(outline, heart) }
  Shape { outline, heart }
}

// The distance from the heart to the nearest wall.
pub fn Shape.inner_radius(self) -> F64 { @outline.map(at => at.distance_to(@heart)).min() else 0.0 }

// The oval that best fits the outline, from how its points spread about their average.
pub fn Shape.oval(self) -> Oval {
  count = F64(@outline.size)
  center = Point { x: @outline.sum(at => at.x), y: @outline.sum(at => at.y) } / count
  offsets = @outline.map(at => at - center)
  spread = offsets.sum(it => it.dot(it)) / count
  lean = Point {
    x: offsets.sum(it => it.x * it.x - it.y * it.y),
    y: offsets.sum(it => 2.0 * it.x * it.y),
  } / count

  Oval {
    center,
    tilt: lean.angle() / 2.0,
    long_radius: (spread + lean.length()).sqrt(),
    short_radius: max(spread - lean.length(), 1e-6).sqrt(),
  }
}

// Walks round a bubble from junction to junction, with the bubble on the left.
fn outline_of(curves: [Curve], bubble: Name) -> List<Point> {
  var outline = List<Point>(), junction: Int? = none
  for _ in 0..curves.count(curve => curve.wall.bounds(bubble)) {
    at = curves.find_where(curve => {
      start = if curve.wall.left == bubble { curve.wall.from } else { curve.wall.to }
      curve.wall.bounds(bubble) and (junction is none or junction == start)
    })

    side = curves[at else panic("a bubble's outline has a gap")]
    is_forward = side.wall.left == bubble
    for i in 0..side.links() {
      outline.push(side.beads[if is_forward { i } else { side.links() - i }].at)
    }

    junction = if is_forward { side.wall.to } else { side.wall.from }
  }

  outline
}

// The middle of the widest span at the outline's average height. A crescent's center lies outside
// it, but this spot never does.
fn widest_spot(outline: [Point]) -> Point {
  y = outline.sum(at => at.y) / F64(outline.size)
  var crossings = List<F64>()
  for i, from in outline {
    to = outline[(i + 1) % outline.size]
    if (from.y < y) != (to.y < y) {
      crossings.push(from.toward(to, (y - from.y) / (to.y - from.y)).x)
    }
  }

  crossings.sort()
  spans = List.filled_by(crossings.size / 2, i => (crossings[2 * i], crossings[2 * i + 1]))
  (left, right) = spans.max_by(((from, to)) => to - from) else return outline[0]
  Point { x: (left + right) / 2.0, y }
}

// A step away from the nearest walls, which is too short to reach any other.
fn way_inward(outline: [Point], from: Point) -> Point {
  var away = Point {}, weights = 0.0, nearest = F64.max_value()
  for at in outline {
    distance = max(at.distance_to(from), 1e-6)
    weight = 1.0 / (distance * distance * distance * distance)
    away += (from - at) * (weight / distance)
    weights += weight
    nearest = min(nearest, distance)
  }

  away * (0.4 * nearest / weights)
}
