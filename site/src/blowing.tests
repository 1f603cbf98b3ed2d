import ./faithful { is_faithful }
import ./sketch { Sketch }

test "a fresh puzzle can be drawn, and can be solved in par and no sooner" {
  set_time_limit(120s)
  puzzle = blow(each(0..40))
  foam = plan.foam_of(puzzle.plan)
  expect not puzzle.goal.is_met_by(foam)
  expect solve(foam, puzzle.goal, puzzle.par) is :found(_)
  expect solve(foam, puzzle.goal, puzzle.par - 1) == :out_of_reach

  var drawing = Sketch(foam)
  expect is_faithful(drawing.curves, foam.walls)
  for _ in 0..60 { drawing.smooth(4) }
  expect drawing.smooth(4)
}
