// Decides whether some curves are a true picture of a foam's walls.
//
// If the curves meet at their junctions and nowhere else, each bubble's outline is a simple loop.
// If no loop is inside out either, the loops tile the frame, so two bubbles touch in the picture
// just where the foam has a film between them.
import ./curve { Curve, areas }
import ./point { Point }
import ./walls { Wall }

// A straight piece of a curve, with `from` no further right than `to`.
data Link { from: Point, to: Point }

pub fn is_faithful(curves: [Curve], walls: [Wall]) -> Bool {
  curves.map(curve => curve.wall) == walls
    and meet_at_junctions(curves)
    and areas(curves).all((_, area) => area > 0.0)
    and not any_cross(curves)
}

fn meet_at_junctions(curves: [Curve]) -> Bool {
  var places = Map<Int, Point>()
  for curve in curves {
    if places.get_or_insert(curve.wall.from, curve.start()) != curve.start() { return false }
    if places.get_or_insert(curve.wall.to, curve.end()) != curve.end() { return false }
  }

  true
}

// It sweeps from left to right, so each link is compared only with those above and below it.
fn any_cross(curves: [Curve]) -> Bool {
  links = curves.flat_map(links_of).sorted_by(link => link.from.x)
  for i, link in links {
    for other in links[i + 1..] {
      if other.from.x > link.to.x { break }
      if link.crosses(other) { return true }
    }
  }

  false
}

fn links_of(curve: Curve) -> List<Link> {
  List.filled_by(curve.links(), i => {
    (a, b) = (curve.beads[i].at, curve.beads[i + 1].at)
    if a.x <= b.x { Link { from: a, to: b } } else { Link { from: b, to: a } }
  })
}

fn Link.crosses(self, other: Link) -> Bool {
  if @is_above(other) or other.is_above(self) { return false }
  if @has_end(other.from) or @has_end(other.to) { return false }
  @splits(other) and other.splits(self)
}

fn Link.is_above(self, other: Link) -> Bool { max(@from.y, @to.y) < min(other.from.y, other.to.y) }

fn Link.has_end(self, at: Point) -> Bool { @from == at or @to == at }

// Whether the other link reaches the line that this one lies on.
fn Link.splits(self, other: Link) -> Bool {
  along = @to - @from
  along.cross(other.from - @from) * along.cross(other.to - @from) <= 0.0
}
