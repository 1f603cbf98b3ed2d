// Blows a fresh puzzle from a number. The same number always gives the same puzzle.
import random { Rng }
import ./goal { Goal }
import ./plan { Cell }
import ./puzzles { Puzzle }
import ./search { solve }

const first_bubbles = "A1:BCDE B1:*CAE C1:*DAB D1:*EAC E1:*BAD"

// It tries foams until one needs just the right number of pops, which seldom takes many.
pub fn blow(seed: Int) -> Puzzle {
  var rng = random.new(seed)
  (wanted, par) = (Goal { floating: [4] }, 2 + rng.below(2))
  loop {
    cells = grow(8 + par, edit rng)
    foam = plan.build(cells)
    if not (3 <= goal.floating_bubbles(foam).size <= 5) { continue }
    if solve(foam, wanted, par) is :found(pops) and pops.size == par {
      tip = "This foam was blown at random. A friend who opens this address gets the same one."
      return Puzzle { title: "Foam {seed}", tip, goal: wanted, par, plan: plan.write(cells) }
    }
  }
}

fn grow(count: Int, edit rng: Rng) -> List<Cell> {
  var cells = plan.read(first_bubbles)
  while cells.size < count {
    // Dividing the bubbles that have many sides keeps the foam even.
    candidates = List.filled_by(3, _ => rng.below(cells.size))
    parent = candidates.max_by(i => cells[i].ring.size) else panic("there are no candidates")
    first_side = rng.below(cells[parent].ring.size)
    child = Char(u8(Int('A') + cells.size))
    plan.divide(edit cells, parent, first_side, cells[parent].ring.size / 2, child)
  }

  for edit cell in cells { cell.air = cell.ring.size + 1 + rng.below(11) }
  cells
}
