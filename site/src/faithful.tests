import ./layout { lay_out }
import ./plan { foam_of }
import ./puzzles
import ./samples { flower }

test "the first drawing of every puzzle is faithful" {
  for puzzle in puzzles.all {
    foam = foam_of(puzzle.plan)
    expect is_faithful(lay_out(foam.walls), foam.walls)
  }
}

// The flower's first five curves are the films round its middle.
fn is_faithful_after(change: fn(edit List<Curve>)) -> Bool {
  foam = foam_of(flower)
  var curves = lay_out(foam.walls)
  change(edit curves)
  is_faithful(curves, foam.walls)
}

test "a film may bulge, but not through another film or the wire" {
  expect is_faithful_after((edit curves) => curves[0].beads[5].at *= 1.5)
  expect not is_faithful_after((edit curves) => curves[0].beads[5].at *= -1.5)
  expect not is_faithful_after((edit curves) => curves[0].beads[5].at *= 4.0)
}

test "a film may not cross itself" {
  expect not is_faithful_after((edit curves) => {
    curves[0].beads[4].at *= 1.3
    curves[0].beads[5].at *= 1.3
    curves[0].beads.swap(4, 5)
  })
}

test "a film may not come loose, go missing, change hands or be nowhere" {
  expect not is_faithful_after((edit curves) => curves[0].beads[0].at *= 0.99)
  expect not is_faithful_after((edit curves) => _ = curves.remove(0))
  expect not is_faithful_after((edit curves) => curves[0].wall.right = 'C')
  expect not is_faithful_after((edit curves) => curves[0].beads[5].at.x = F64.nan())
}

test "a drawing may not be inside out" {
  expect not is_faithful_after((edit curves) => {
    for edit curve in curves {
      for edit bead in curve.beads { bead.at.x = -bead.at.x }
    }
  })
}

test "two films may not meet where there's no junction" {
  // This pinches A in two, and makes B touch D.
  expect not is_faithful_after((edit curves) => curves[0].beads[5].at = curves[2].beads[5].at)
}

test "no bead of a film may be put on any other bead, even a junction or one of its own" {
  set_time_limit(120s)
  foam = foam_of(flower)
  var curves = lay_out(foam.walls)
  (film, bead) = (each(0, 6), each(1, 5))
  expect curves[film].wall.is_film()

  home = curves[film].beads[bead].at
  for spot in curves.flat_map(curve => curve.points()) {
    curves[film].beads[bead].at = spot
    expect is_faithful(curves, foam.walls) == (spot == home)
  }
}
