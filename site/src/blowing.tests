import ./faithful { is_faithful }
import ./mesh { fit_together }
import ./sketch { Sketch }
import ./turn { play, possible_pops }

test "a fresh puzzle can be drawn, and can be solved in par and no sooner" {
  set_time_limit(120s)
  puzzle = blow(each(0..40))
  foam = plan.foam_of(puzzle.plan)
  expect not puzzle.goal.is_met_by(foam)
  expect solve(foam, puzzle.goal, puzzle.par) is :found(_)
  expect solve(foam, puzzle.goal, puzzle.par - 1) == :out_of_reach

  var drawing = Sketch(foam)
  expect is_faithful(drawing.curves, foam.walls)
  for _ in 0..60 { drawing.smooth(4) }
  expect drawing.smooth(4)
}

test "a shared address goes on giving the same puzzle" {
  expect blow(7).plan
    == "A12:DFJI B9:*CKE C14:*DIGKB D14:*FAIC E11:*BKH F9:AD*HJ G13:CIJHK "
      + "H15:F*EKGJ I13:CDAJG J11:GIAFH K13:HEBCG"
}

test "however a foam grows, its walls fit together and its first drawing is faithful" (seed: u32) {
  var rng = random.new(seed)
  cells = grow(10 + rng.below(2), edit rng)
  expect fit_together(plan.walls_of(cells), Map.of(cells, cell => (cell.name, cell.air)))
  expect plan.read(plan.write(cells)) == cells

  drawing = Sketch(plan.build(cells))
  expect is_faithful(drawing.curves, drawing.foam.walls)
}

test "a fresh foam's drawing stays faithful through a game, however few frames it gets" (
  seed: u32,
) {
  set_time_limit(120s)
  var rng = random.new(seed)
  var foam = plan.build(grow(10 + rng.below(2), edit rng))
  var drawing = Sketch(foam)
  while rng.choice(possible_pops(foam)) is some(pop) {
    for event in play(edit foam, pop) {
      drawing.follow(event)
      expect is_faithful(drawing.curves, drawing.foam.walls)
      drawing.smooth(rng.below(21))
    }
  }
}
