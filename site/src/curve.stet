// The shape of one wall, as a string of beads with straight lines between them.
import math { tau }
import ./point { Point }
import ./walls { Name, Wall }

// Beads are kept about this far apart, which is close enough to look like a smooth curve.
pub const spacing = 0.035

pub data Bead { at: Point, velocity: Point = Point {} }

// The beads run from the wall's `from` to its `to`.
pub data Curve { wall: Wall, beads: List<Bead> }

pub fn Curve.straight(wall: Wall, from: Point, to: Point) -> Curve {
  count = links_for(from.distance_to(to))
  beads = List.filled_by(count, i => Bead { at: from.toward(to, F64(i) / F64(count)) })
  Curve { wall, beads: beads + [Bead { at: to }] }
}

pub fn Curve.along_wire(wall: Wall, from: Bead, to: Bead) -> Curve {
  start = from.at.angle()
  span = if wall.from == wall.to { tau } else { (to.at.angle() - start).floor_mod(tau) }
  count = links_for(span)
  var beads: List<Bead> = [from]
  for i in 1..count {
    beads.push(Bead { at: Point.at_angle(start + span * F64(i) / F64(count)) })
  }

  beads.push(to)
  Curve { wall, beads }
}

pub fn links_for(length: F64) -> Int { (length / spacing).round().to_int_clamped(3, 400) }

pub fn Curve.links(self) -> Int { @beads.size - 1 }

pub fn Curve.start(self) -> Point { @beads[0].at }

pub fn Curve.end(self) -> Point { @beads[@links()].at }

pub fn Curve.points(self) -> List<Point> { @beads.map(bead => bead.at) }

pub fn Curve.length(self) -> F64 {
  var length = 0.0
  for i in 0..@links() { length += @beads[i].at.distance_to(@beads[i + 1].at) }
  length
}

pub fn Curve.middle(self) -> Point { @bead_at(0.5).at }

// What a bead would be that was this share of the way along, from 0 to 1.
pub fn Curve.bead_at(self, share: F64) -> Bead {
  place = share * F64(@links())
  i = place.floor().to_int_clamped(0, @links() - 1)
  (before, after, rest) = (@beads[i], @beads[i + 1], place - F64(i))
  Bead {
    at: before.at.toward(after.at, rest),
    velocity: before.velocity.toward(after.velocity, rest),
  }
}

// The area that each bubble's walls enclose. It's negative for one that's inside out.
pub fn areas(curves: [Curve]) -> Map<Name, F64> {
  var found = Map<Name, F64>()
  for curve in curves {
    var swept = 0.0
    for i in 0..curve.links() {
      swept += curve.beads[i].at.cross(curve.beads[i + 1].at) / 2.0
    }

    found.get_or_insert(curve.wall.left, 0.0) += swept
    if curve.wall.right is some(right) { found.get_or_insert(right, 0.0) -= swept }
  }

  found
}
