import random
import ./curve { Bead }
import ./layout { lay_out }
import ./plan { foam_of }
import ./puzzles
import ./samples { flower }

test "the first drawing of every puzzle is faithful" {
  for puzzle in puzzles.all {
    foam = foam_of(puzzle.plan)
    expect is_faithful(lay_out(foam.walls), foam.walls)
  }
}

// The flower's first five curves are the films round its middle.
fn is_faithful_after(change: fn(edit List<Curve>)) -> Bool {
  foam = foam_of(flower)
  var curves = lay_out(foam.walls)
  change(edit curves)
  is_faithful(curves, foam.walls)
}

test "a film may bulge, but not through another film or the wire" {
  expect is_faithful_after((edit curves) => curves[0].beads[5].at *= 1.5)
  expect not is_faithful_after((edit curves) => curves[0].beads[5].at *= -1.5)
  expect not is_faithful_after((edit curves) => curves[0].beads[5].at *= 4.0)
}

test "a film may not cross itself" {
  expect not is_faithful_after((edit curves) => {
    curves[0].beads[4].at *= 1.3
    curves[0].beads[5].at *= 1.3
    curves[0].beads.swap(4, 5)
  })
}

test "a film may not come loose, go missing, change hands or be nowhere" {
  expect not is_faithful_after((edit curves) => curves[0].beads[0].at *= 0.99)
  expect not is_faithful_after((edit curves) => _ = curves.remove(0))
  expect not is_faithful_after((edit curves) => curves[0].wall.right = 'C')
  expect not is_faithful_after((edit curves) => curves[0].beads[5].at.x = F64.nan())
}

test "a drawing may not be inside out" {
  expect not is_faithful_after((edit curves) => {
    for edit curve in curves {
      for edit bead in curve.beads { bead.at.x = -bead.at.x }
    }
  })
}

test "two films may not meet where there's no junction" {
  // This pinches A in two, and makes B touch D.
  expect not is_faithful_after((edit curves) => curves[0].beads[5].at = curves[2].beads[5].at)
}

test "no bead of a film may be put on any other bead, even a junction or one of its own" {
  set_time_limit(120s)
  foam = foam_of(flower)
  var curves = lay_out(foam.walls)
  (film, bead) = (each(0, 6), each(1, 5))
  expect curves[film].wall.is_film()

  home = curves[film].beads[bead].at
  for spot in curves.flat_map(curve => curve.points()) {
    curves[film].beads[bead].at = spot
    expect is_faithful(curves, foam.walls) == (spot == home)
  }
}

// A bead on a small grid, where beads often coincide or line up, and where nothing is rounded.
data Peg { name: Int, x: Int, y: Int }

fn turn_of(a: Peg, b: Peg, c: Peg) -> Int { (b.x - a.x) * (c.y - a.y) - (b.y - a.y) * (c.x - a.x) }

fn lies_on(peg: Peg, a: Peg, b: Peg) -> Bool {
  turn_of(a, b, peg) == 0 and (a.x - peg.x) * (b.x - peg.x) + (a.y - peg.y) * (b.y - peg.y) <= 0
}

// Tries every pair, for a bead on a link that isn't its own, or two links that form an X.
fn plainly_cross(strings: [List<Peg>]) -> Bool {
  links = strings.flat_map(pegs => List.filled_by(pegs.size - 1, i => (pegs[i], pegs[i + 1])))
  for (a, b) in links {
    for (c, d) in links {
      if [c, d].any(peg => peg != a and peg != b and lies_on(peg, a, b)) { return true }
      if turn_of(a, b, c) * turn_of(a, b, d) < 0 and turn_of(c, d, a) * turn_of(c, d, b) < 0 {
        return true
      }
    }
  }

  false
}

test "the sweep finds just the crossings that an exact look at every pair does" {
  set_time_limit(120s)
  var rng = random.new(1), clear = 0
  for _ in 0..20_000 {
    pegs = List.filled_by(8, name => Peg { name, x: rng.below(6), y: rng.below(6) })

    // The first four pegs are junctions, which the two curves may share.
    strings = List.filled_by(2, i => {
      string: List<Peg> = [pegs[rng.below(4)], pegs[4 + i], pegs[6 + i], pegs[rng.below(4)]]
      string
    })

    curves = List.filled_by(2, id => Curve {
      wall: Wall { id, from: strings[id][0].name, to: strings[id][3].name, left: 'A', right: 'B' },
      beads: strings[id].map(peg => Bead { at: Point { x: F64(peg.x), y: F64(peg.y) } }),
    })

    expect any_cross(curves) == plainly_cross(strings)
    if not any_cross(curves) { clear += 1 }
  }

  expect 500 < clear < 19_500
}
