import ./plan { foam_of }
import ./samples { flower }

test "it finds the shortest way, even when it may look further" {
  var foam = foam_of(flower)
  goal = Goal { floating: [3] }
  :found(pops) = solve(foam, goal, 4) else panic("it found nothing")
  expect pops.size == 2
  for pop in pops { _ = play(edit foam, pop) }
  expect goal.is_met_by(foam)
}

test "it looks no further than it's allowed" {
  expect solve(foam_of(flower), Goal { floating: [3] }, 1) == :out_of_reach
}

test "it gives up on a goal that can't be met" {
  expect solve(foam_of(flower), Goal { floating: [6] }, 9) == :out_of_reach
}
