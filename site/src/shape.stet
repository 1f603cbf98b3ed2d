// The region that a bubble covers in the drawing.
import ./curve { Curve }
import ./point { Point }
import ./rect { Rect }
import ./walls { Name }

// `heart` is a roomy spot inside the outline, where the bubble's label goes.
pub data Shape { outline: List<Point>, heart: Point }

pub data Oval { center: Point, tilt: F64, long_radius: F64, short_radius: F64 }

pub fn shape_of(curves: [Curve], bubble: Name) -> Shape {
  outline = outline_of(curves, bubble)
  Shape { outline, heart: heart_near(outline, outline.sum(at => at.y) / F64(outline.size)) }
}

// Nested bubbles are arcs round one center, so their hearts would all be in a row, where each is
// narrowest. This moves a cramped heart to a spot that has clearly more room for a label.
pub fn Shape.at_its_roomiest(self) -> Shape {
  var best = @heart, to_beat = label_room(@outline, @heart) * 1.25
  if to_beat > 1.25 { return self }

  bounds = Rect.around(@outline, 0.0)
  for share in [-0.8, 0.8, -0.5, 0.5] {
    heart = heart_near(@outline, bounds.center.y + share * bounds.half.y)
    room = label_room(@outline, heart)
    if room > to_beat {
      best = heart
      to_beat = room * 1.1
    }
  }

  Shape { outline: @outline, heart: best }
}

// How much of a phone's smallest label would fit here, where 1 is all of it.
fn label_room(outline: [Point], heart: Point) -> F64 {
  outline.map(at => max((at.x - heart.x).abs() / 0.17, (at.y - heart.y).abs() / 0.1)).min() else 0.0
}

fn heart_near(outline: [Point], y: F64) -> Point {
  var heart = widest_spot(outline, y)
  for _ in 0..16 { heart += way_inward(outline, heart) }
  heart
}

// The distance from the heart to the nearest wall.
pub fn Shape.inner_radius(self) -> F64 { @outline.map(at => at.distance_to(@heart)).min() else 0.0 }

// A ray from a point that's inside crosses the outline an odd number of times.
pub fn Shape.covers(self, at: Point) -> Bool {
  crossings_at(@outline, at.y).count(x => x > at.x) % 2 == 1
}

// The oval that best fits the outline, from how its points spread about their average.
pub fn Shape.oval(self) -> Oval {
  count = F64(@outline.size)
  center = Point { x: @outline.sum(at => at.x), y: @outline.sum(at => at.y) } / count
  offsets = @outline.map(at => at - center)
  spread = offsets.sum(it => it.dot(it)) / count
  lean = Point {
    x: offsets.sum(it => it.x * it.x - it.y * it.y),
    y: offsets.sum(it => 2.0 * it.x * it.y),
  } / count

  Oval {
    center,
    tilt: lean.angle() / 2.0,
    long_radius: (spread + lean.length()).sqrt(),
    short_radius: max(spread - lean.length(), 1e-6).sqrt(),
  }
}

// Walks round a bubble from junction to junction, with the bubble on the left.
fn outline_of(curves: [Curve], bubble: Name) -> List<Point> {
  var outline = List<Point>(), junction: Int? = none
  for _ in 0..curves.count(curve => curve.wall.bounds(bubble)) {
    at = curves.find_where(curve => {
      start = if curve.wall.left == bubble { curve.wall.from } else { curve.wall.to }
      curve.wall.bounds(bubble) and (junction is none or junction == start)
    })

    side = curves[at else panic("a bubble's outline has a gap")]
    is_forward = side.wall.left == bubble
    for i in 0..side.links() {
      outline.push(side.beads[if is_forward { i } else { side.links() - i }].at)
    }

    junction = if is_forward { side.wall.to } else { side.wall.from }
  }

  outline
}

// The middle of the widest span at this height. A crescent's center lies outside it, but this spot
// never does.
fn widest_spot(outline: [Point], y: F64) -> Point {
  crossings = crossings_at(outline, y)
  spans = List.filled_by(crossings.size / 2, i => (crossings[2 * i], crossings[2 * i + 1]))
  (left, right) = spans.max_by(((from, to)) => to - from) else return outline[0]
  Point { x: (left + right) / 2.0, y }
}

// Where the outline crosses this height, from left to right.
fn crossings_at(outline: [Point], y: F64) -> List<F64> {
  var crossings = List<F64>()
  for i, from in outline {
    to = outline[(i + 1) % outline.size]
    if (from.y < y) != (to.y < y) {
      crossings.push(from.toward(to, (y - from.y) / (to.y - from.y)).x)
    }
  }

  crossings.sort()
  crossings
}

// A step away from the nearest walls, which is too short to reach any other.
fn way_inward(outline: [Point], from: Point) -> Point {
  var away = Point {}, weights = 0.0, nearest = F64.max_value()
  for at in outline {
    distance = max(at.distance_to(from), 1e-6)
    weight = 1.0 / (distance * distance * distance * distance)
    away += (from - at) * (weight / distance)
    weights += weight
    nearest = min(nearest, distance)
  }

  away * (0.4 * nearest / weights)
}
