import ./plan
import ./puzzles
import ./samples { flower, trefoil }

fn bubbles_in(text: Str) -> Map<Name, Int> {
  Map.of(plan.read(text), cell => (cell.name, cell.air))
}

fn plan_fits(text: Str) -> Bool {
  fit_together(plan.walls_of(plan.read(text)), bubbles_in(text))
}

// With the open air, these are seven regions that all touch each other.
const doughnut = "A1:BDC*EF B1:CEDAF* C1:DFEB*A D1:E*FCAB E1:FA*DBC F1:*BAECD"

test "the walls of every puzzle fit together" {
  for puzzle in puzzles.all { expect plan_fits(puzzle.plan) }
}

test "a foam that isn't flat doesn't, even with a second piece that makes up the numbers" {
  expect check_junctions(plan.walls_of(plan.read(doughnut)))
  expect not plan_fits(doughnut)
  expect not plan_fits("{doughnut} G1:HIJ H1:GJI I1:GHJ J1:GIH")
}

test "nor does one with a bubble that has no walls, or whose ring is written backward" {
  expect not plan_fits("{trefoil} E1:")
  expect not plan_fits(trefoil.replace("A5:BCD", "A5:DCB"))
}

test "no wall may be lost, turned round, moved or given to another bubble" {
  var walls = plan.walls_of(plan.read(flower))
  at = each(0..walls.size)
  wall = walls[at]
  match each(0..4) {
    0 => _ = walls.remove(at)
    1 => walls[at] = Wall { ..wall, from: wall.to, to: wall.from }
    2 => walls[at].to += 1
    else => walls[at].left = if wall.left == 'D' { 'A' } else { 'D' }
  }

  expect not fit_together(walls, bubbles_in(flower))
}
