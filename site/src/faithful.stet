// Decides whether some curves are a true picture of a foam's walls.
//
// If the curves meet at their junctions and nowhere else, each bubble's outline is a simple loop.
// If no loop is inside out either, the loops tile the frame, so two bubbles touch in the picture
// just where the foam has a film between them.
import ./curve { Curve, areas }
import ./point { Point }
import ./walls { Wall }

// Which bead a link ends at. The three curves that meet at a junction have that bead in common.
type Knot = junction(Int) | inner(wall: Int, bead: Int)

// A straight piece of a curve, with `from` no further right than `to`.
data Link { from: Point, to: Point, from_knot: Knot, to_knot: Knot }

pub fn is_faithful(curves: [Curve], walls: [Wall]) -> Bool {
  curves.map(curve => curve.wall) == walls
    and meet_at_junctions(curves)
    and areas(curves).all((_, area) => area > 0.0)
    and not any_cross(curves)
}

fn meet_at_junctions(curves: [Curve]) -> Bool {
  var places = Map<Int, Point>()
  for curve in curves {
    if places.get_or_insert(curve.wall.from, curve.start()) != curve.start() { return false }
    if places.get_or_insert(curve.wall.to, curve.end()) != curve.end() { return false }
  }

  true
}

// It sweeps from left to right, so each link is compared only with those above and below it.
fn any_cross(curves: [Curve]) -> Bool {
  links = curves.flat_map(links_of).sorted_by(link => link.from.x)
  for i, link in links {
    for other in links[i + 1..] {
      if other.from.x > link.to.x { break }
      if link.crosses(other) { return true }
    }
  }

  false
}

fn links_of(curve: Curve) -> List<Link> { List.filled_by(curve.links(), i => link_after(curve, i)) }

fn link_after(curve: Curve, bead: Int) -> Link {
  is_rightward = curve.beads[bead].at.x <= curve.beads[bead + 1].at.x
  (from, to) = if is_rightward { (bead, bead + 1) } else { (bead + 1, bead) }
  Link {
    from: curve.beads[from].at,
    to: curve.beads[to].at,
    from_knot: knot_at(curve, from),
    to_knot: knot_at(curve, to),
  }
}

fn knot_at(curve: Curve, bead: Int) -> Knot {
  if bead == 0 { return :junction(curve.wall.from) }
  if bead == curve.links() { :junction(curve.wall.to) } else { :inner(curve.wall.id, bead) }
}

// Touching counts as crossing, unless it's at a bead that the two links have in common.
fn Link.crosses(self, other: Link) -> Bool {
  if @is_above(other) or other.is_above(self) { return false }
  if @has_end(other.from) or @has_end(other.to) {
    return @is_pinched_at(other.from, other.from_knot)
      or @is_pinched_at(other.to, other.to_knot)
      or @doubles_back_on(other)
  }

  @splits(other) and other.splits(self)
}

// Whether it ends at the place of a bead that isn't its own.
fn Link.is_pinched_at(self, at: Point, knot: Knot) -> Bool {
  (@from == at and @from_knot != knot) or (@to == at and @to_knot != knot)
}

// Whether two links that share an end leave it in the same direction.
fn Link.doubles_back_on(self, other: Link) -> Bool {
  (along, other_along) = (@to - @from, other.to - other.from)
  is_same_end = @from == other.from or @to == other.to
  along.cross(other_along) == 0.0 and (along.dot(other_along) > 0.0) == is_same_end
}

fn Link.is_above(self, other: Link) -> Bool { max(@from.y, @to.y) < min(other.from.y, other.to.y) }

fn Link.has_end(self, at: Point) -> Bool { @from == at or @to == at }

// Whether the other link reaches the line that this one lies on.
fn Link.splits(self, other: Link) -> Bool {
  along = @to - @from
  along.cross(other.from - @from) * along.cross(other.to - @from) <= 0.0
}
