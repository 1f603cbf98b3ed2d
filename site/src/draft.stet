// A puzzle that a player has made. Only `Draft.new` builds one, so that no edit and no address can
// get round the limits.
import ./foam { Foam }
import ./goal { Goal }
import ./limits { Refusal, is_allowed_foam, is_allowed_goal, is_allowed_title }
import ./plan { Cell }
import ./puzzles { Puzzle }

const first_title = "My foam"

pub type Draft {
  pub readonly title: Text,
  // The goal, with its side counts left in the order that they were asked for.
  pub readonly wish: Goal,
  pub readonly cells: List<Cell>,
  pub readonly foam: Foam,
}
  claim is_allowed_title(@title) and is_allowed_goal(@wish) and is_allowed_foam(@foam)
  claim are_modest(@cells) and identical(some(@foam), plan.try_build(@cells))

// This much is checked first, since fitting the walls of a vast foam together would freeze the
// page.
pub spec fn are_modest(cells: [Cell]) -> Bool {
  4 <= cells.size <= 13 and every cell in cells {
    1 <= cell.air <= 30 and cell.ring.size <= cells.size and is_lettered(cell)
  }
}

pub fn is_lettered(cell: Cell) -> Bool {
  cell.name is 'A'..='Z' and cell.ring.all(name => name is 'A'..='Z' or name == plan.wire)
}

pub fn Draft.new(title: Str, wish: Goal, cells: [Cell]) -> Draft {
  claim never panics
  claim succeeds
    == (is_allowed_title(title)
      and is_allowed_goal(wish)
      and are_modest(cells)
      and plan.try_build(cells) is some(built)
      and is_allowed_foam(built))
  claim if succeeds {
    result.title == title and result.wish == wish and result.cells == cells
  }

  limits.check_title(title)
  limits.check_goal(wish)

  limits.check_count(cells.size)
  for cell in cells {
    limits.check_air(cell.name, cell.air)
    if cell.ring.size > cells.size or not is_lettered(cell) { fail Refusal.not_a_foam }
  }

  foam = plan.try_build(cells) else fail Refusal.not_a_foam
  limits.check_foam(foam)
  Draft { title, wish, cells, foam }
}

// How the workshop begins.
pub fn Draft.of(puzzle: Puzzle) -> Draft {
  Draft(first_title, puzzle.goal, plan.read(puzzle.plan)) catch _ {
    panic("a puzzle breaks a limit")
  }
}

// How it begins from the middle of a game. Pops can take a foam past the limits, and then it fails.
pub fn Draft.of_game(foam: Foam, goal: Goal) -> Draft {
  claim never panics
  claim if succeeds { result.title == "My foam" and result.wish == goal }

  // It's just the foam that was being played, and never one that's been altered to fit.
  claim if succeeds {
    result.foam.air.size == foam.air.size and every bubble, puffs in foam.air {
      result.foam.air.get(bubble) == puffs
        and plan.ring_of(result.foam.walls, bubble) == plan.ring_of(foam.walls, bubble)
    }
  }

  // A plan can't name a neighbor twice, so only the foam itself can tell what's wrong with it.
  limits.check_foam(foam)
  Draft(first_title, goal, plan.cells_of(foam))
}

pub fn Draft.puzzle(self, par: Int) -> Puzzle {
  tip = "This puzzle was made in the workshop. A friend who opens this address gets the same one."
  Puzzle { title: @title, tip, goal: @goal(), par, plan: plan.write(@cells) }
}

pub fn Draft.goal(self) -> Goal { Goal { ..@wish, floating: @wish.floating.sorted() } }
