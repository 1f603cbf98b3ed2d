// Moves curves as soap films would move. Each film pulls itself taut, and each bubble presses
// outward until it has its room, so films settle into arcs that meet at equal angles.
//
// This only proposes. It's sketch.stet that decides whether the result may be drawn.
import ./curve { Bead, Curve, areas, links_for, spacing }
import ./point { Point }
import ./walls { Name, Wall }

// These four are tuned together. With more agility or stiffness, the beads shake themselves apart.
const agility = 0.016
const air_stiffness = 450.0
const momentum = 0.955
const junction_mass = 2.0

// A film goes slack when its beads are closer than this.
const slack_spacing = 0.7 * spacing

// In real foam, a wall that shrinks to nothing makes its bubbles swap neighbors. Here, a wall
// that's shorter than this pushes its junctions apart instead.
const short_wall = 0.24
const strut_strength = 3.2

// A film shies away from a wall that's nearer than this, so that no bubble is pinched in two.
const clearance = 0.15
const shyness = 1.5

data Junction { force: Point = Point {}, is_on_wire: Bool = false }

// `rooms` has the area that each bubble is trying to fill.
pub fn step(edit curves: List<Curve>, rooms: Map<Name, F64>) {
  keep_clear(edit curves, rooms)
  pressures = pressures_in(curves, rooms)
  var junctions = Map<Int, Junction>()
  for edit curve in curves {
    push_junctions(edit junctions, curve, rooms)
    if curve.wall.right is some(right) {
      pressure = (pressures.get(curve.wall.left) else 0.0) - (pressures.get(right) else 0.0)
      pull_film(edit curve, pressure, edit junctions)
    }
  }

  for edit curve in curves {
    last = curve.links()
    move_junction(edit curve.beads[0], junctions.get_or_insert(curve.wall.from, Junction {}))
    move_junction(edit curve.beads[last], junctions.get_or_insert(curve.wall.to, Junction {}))
    restring(edit curve)
  }
}

pub fn stop(edit curves: List<Curve>) {
  for edit curve in curves {
    for edit bead in curve.beads { bead.velocity = Point {} }
  }
}

fn keep_clear(edit curves: List<Curve>, rooms: Map<Name, F64>) {
  for i in 0..curves.size {
    if not curves[i].wall.is_film() { continue }
    for j in 0..curves.size {
      bubble = bubble_between(curves[i].wall, curves[j].wall) else continue
      reach = min(clearance, (rooms.get(bubble) else 0.0).sqrt() / 2.0)
      for k in 1..curves[i].links() {
        push = repulsion(curves[j], curves[i].beads[k].at, reach)
        curves[i].beads[k].velocity += push * agility
      }
    }
  }
}

// The bubble across which two walls face each other. Walls that meet at a junction don't count.
fn bubble_between(wall: Wall, other: Wall) -> Name? {
  if wall.ends_at(other.from) or wall.ends_at(other.to) { return none }
  if other.bounds(wall.left) { return wall.left }
  if other.bounds(try wall.right) { wall.right } else { none }
}

fn repulsion(curve: Curve, at: Point, reach: F64) -> Point {
  var push = Point {}
  for bead in curve.beads {
    distance = bead.at.distance_to(at)
    if distance < reach {
      push += (at - bead.at).direction() * (shyness * (reach - distance))
    }
  }

  push
}

// Dividing by the length of its outline makes a small bubble as springy as a large one.
fn pressures_in(curves: [Curve], rooms: Map<Name, F64>) -> Map<Name, F64> {
  var outlines = Map<Name, F64>()
  for curve in curves {
    length = max(curve.length(), F64(curve.links()) * slack_spacing)
    outlines.get_or_insert(curve.wall.left, 0.0) += length
    if curve.wall.right is some(right) { outlines.get_or_insert(right, 0.0) += length }
  }

  var pressures = Map<Name, F64>()
  for bubble, area in areas(curves) {
    lack = (rooms.get(bubble) else area) - area
    pressures[bubble] = air_stiffness * lack / (outlines.get(bubble) else 1.0)
  }

  pressures
}

fn push_junctions(edit junctions: Map<Int, Junction>, curve: Curve, rooms: Map<Name, F64>) {
  wall = curve.wall

  // The walls of a dwindling bubble have to be allowed to shrink with it.
  room = min(rooms.get(wall.left) else 0.0, rooms.get(wall.right else wall.left) else 0.0)
  least = min(short_wall, room.sqrt())
  chord = curve.end() - curve.start()
  push = chord.direction() * (strut_strength * max(least - chord.length(), 0.0) / short_wall)

  for (number, force) in [(wall.from, -push), (wall.to, push)] {
    edit junction = junctions.get_or_insert(number, Junction {})
    junction.force += force
    if not wall.is_film() { junction.is_on_wire = true }
  }
}

// Moves a film's inner beads, and adds its pull to its junctions. `pressure` is how much harder the
// left bubble presses than the right.
fn pull_film(edit curve: Curve, pressure: F64, edit junctions: Map<Int, Junction>) {
  links = curve.links()
  stiffness = 1.0 / max(curve.length() / F64(links), slack_spacing)
  var forces = List.filled(links + 1, Point {})
  for i in 0..links {
    link = curve.beads[i + 1].at - curve.beads[i].at
    press = link.turned_left() * (-pressure / 2.0)
    forces[i] += press + link * stiffness
    forces[i + 1] += press - link * stiffness
  }

  for i in 1..links { move_bead(edit curve.beads[i], forces[i]) }
  junctions.get_or_insert(curve.wall.from, Junction {}).force += forces[0]
  junctions.get_or_insert(curve.wall.to, Junction {}).force += forces[links]
}

fn move_bead(edit bead: Bead, force: Point) {
  bead.velocity = bead.velocity * momentum + force * agility
  bead.at += bead.velocity
}

// Each of a junction's three curves has a bead there. They move alike, and so stay together.
fn move_junction(edit bead: Bead, junction: Junction) {
  before = bead.at
  move_bead(edit bead, junction.force / junction_mass)
  if junction.is_on_wire {
    bead.at = bead.at.direction()
    bead.velocity = bead.at - before
  }
}

// Gives a curve the number of beads that suits its length. A film gets some leeway, or one on the
// borderline would never come to rest.
fn restring(edit curve: Curve) {
  if not curve.wall.is_film() {
    curve = Curve.along_wire(curve.wall, curve.beads[0], curve.beads[curve.links()])
    return
  }

  links = links_for(curve.length())
  if (links - curve.links()).abs() * 4 <= curve.links() { return }
  beads = List.filled_by(links, i => curve.bead_at(F64(i) / F64(links)))
  curve.beads = beads + [curve.beads[curve.links()]]
}
