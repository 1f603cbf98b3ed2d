// What it takes to relax a foam that a player has made. It may have bubbles of 1 puff beside those
// of 30, or nested many deep, and relax.stet alone would pinch them or shake them apart.
import math { pi }
import ./curve { Curve }
import ./foam { Foam }
import ./point { Point }
import ./relax
import ./walls { Name }

// A bubble needs about this area and this width for its label.
const least_area = 0.13
const least_width = 0.24

// How strongly a film's beads are made to move together. At 0.25, a zigzag couldn't move at all.
const viscosity = 0.15

// Two walls push each other away if they leave a junction at an angle whose cosine is above this.
const sharp_corner = 0.5
const splay = 0.03

// Gives each bubble the area that it needs, out of what the others have to spare. If none is short,
// the areas stay to scale.
pub fn shared_out(to_scale: Map<Name, F64>, curves: [Curve], foam: Foam) -> Map<Name, F64> {
  var needs = Map<Name, F64>(), lack = 0.0, spare = 0.0
  for bubble, area in to_scale {
    need = if foam.air_in(bubble) == 0 { area } else { area_needed(curves, bubble) }
    needs[bubble] = need
    if area < need { lack += need - area } else { spare += area - need }
  }

  kept = if spare > lack { 1.0 - lack / spare } else { 0.0 }
  var dues = Map<Name, F64>()
  for bubble, area in to_scale {
    need = needs.get(bubble) else panic("a bubble has no need")
    dues[bubble] = need + max(area - need, 0.0) * kept
  }

  // If there's too little to go round, all go short alike.
  whole = dues.values().sum()
  for _, edit area in dues { area *= pi / whole }
  dues
}

fn area_needed(curves: [Curve], bubble: Name) -> F64 {
  outline = curves.sum(curve => if curve.wall.bounds(bubble) { curve.length() } else { 0.0 })
  max(least_area, least_width * (outline / 2.0 - least_width))
}

// A steadier `relax.step`, after which every bead loses the share `drag` of its speed.
pub fn step(edit curves: List<Curve>, rooms: Map<Name, F64>, drag: F64) {
  open_corners(edit curves)
  relax.step(edit curves, rooms)
  for edit curve in curves {
    if curve.wall.is_film() { move_together(edit curve) }
    for edit bead in curve.beads { bead.velocity *= 1.0 - drag }
  }
}

// This leaves a film's shape at rest as it was, but stops a strained one from shaking into a
// zigzag.
fn move_together(edit film: Curve) {
  moves = film.beads.map(bead => bead.velocity)
  for i in 1..film.links() {
    change = (moves[i - 1] + moves[i + 1] - moves[i] * 2.0) * viscosity
    film.beads[i].velocity += change
    film.beads[i].at += change
  }
}

// A curve's first bead after a junction, and the way to it.
data Spoke { curve: Int, bead: Int, heading: Point }

fn open_corners(edit curves: List<Curve>) {
  var junctions = Map<Int, List<Spoke>>()
  for i, curve in curves {
    ends = [(curve.wall.from, curve.start(), 1), (curve.wall.to, curve.end(), curve.links() - 1)]
    for (junction, at, bead) in ends {
      heading = (curve.beads[bead].at - at).direction()
      junctions.get_or_insert(junction, []).push(Spoke { curve: i, bead, heading })
    }
  }

  for _, spokes in junctions {
    for spoke in spokes.filter(it => curves[it.curve].wall.is_film()) {
      for other in spokes.filter(it => it.curve != spoke.curve) {
        sharpness = max(spoke.heading.dot(other.heading) - sharp_corner, 0.0)
        away = (spoke.heading - other.heading).direction()
        curves[spoke.curve].beads[spoke.bead].velocity += away * (splay * sharpness)
      }
    }
  }
}
