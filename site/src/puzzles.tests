import ./plan { foam_of }
import ./search { solve }

test "each puzzle can be solved in par, and no sooner" {
  set_time_limit(120s)
  for puzzle in all {
    foam = foam_of(puzzle.plan)
    expect not puzzle.goal.is_met_by(foam)
    expect solve(foam, puzzle.goal, puzzle.par) is :found(pops) and pops.size == puzzle.par
  }
}

expect [2, 3, 4, 9].map(pops => all[2].stars_for(pops)) == [3, 2, 1, 1]
