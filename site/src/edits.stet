// What the workshop can do to a draft. Nothing here leaks or vanishes.
import ./draft { Draft }
import ./foam { Foam }
import ./goal { Goal }
import ./limits { Refusal }
import ./plan { Cell, cells_of }
import ./walls { Name, Wall }

// A side of a bubble is named by what's across it, which may be `plan.wire`.
pub type Edit =
  | set_air(bubble: Name, puffs: Int)
  | split(bubble: Name, first: Name, second: Name)
  | remove(a: Name, b: Name)
  | set_goal(Goal)
  | set_title(Text)

// The draft is only read, so an edit that's refused changes nothing.
pub fn edited(draft: Draft, change: Edit) -> Draft {
  claim never panics
  claim if succeeds {
    result.title == (if change is :set_title(title) { title } else { draft.title })
      and result.wish == (if change is :set_goal(wish) { wish } else { draft.wish })
  }

  claim if succeeds and change is :set_title(_) | :set_goal(_) { result.foam == draft.foam }

  // Setting a bubble's air, or removing a film, moves no other air.
  claim if succeeds and change is :set_air(bubble, puffs) {
    every cell in draft.cells {
      result.foam.air_in(cell.name) == if cell.name == bubble { puffs } else { cell.air }
    }
  }

  claim if succeeds and change is :remove(a, b) {
    result.foam.air_in(min(a, b)) == draft.foam.air_in(a) + draft.foam.air_in(b)
      and every cell in draft.cells {
        if cell.name != a and cell.name != b { result.foam.air_in(cell.name) == cell.air }
      }
  }

  (title, wish, cells) = (draft.title, draft.wish, draft.cells)
  match change {
    :set_air(bubble, puffs) => Draft(title, wish, with_air(cells, bubble, puffs))
    :split(bubble, first, second) => Draft(title, wish, split(cells, bubble, first, second))
    :remove(a, b) => Draft(title, wish, joined(draft.foam, min(a, b), max(a, b)))
    :set_goal(new_wish) => Draft(title, new_wish, cells)
    :set_title(new_title) => Draft(new_title, wish, cells)
  }
}

fn place_of(cells: [Cell], bubble: Name) -> Int {
  cells.find_where(cell => cell.name == bubble) else fail Refusal.no_such_part
}

fn with_air(cells: [Cell], bubble: Name, puffs: Int) -> List<Cell> {
  _ = place_of(cells, bubble)
  cells.map(cell => if cell.name == bubble { Cell { ..cell, air: puffs } } else { cell })
}

fn split(take cells: List<Cell>, bubble: Name, first: Name, second: Name) -> List<Cell> {
  at = place_of(cells, bubble)
  (air, ring) = (cells[at].air, cells[at].ring)
  from = ring.find(first) else fail Refusal.no_such_part
  to = ring.find(second) else fail Refusal.no_such_part
  if from == to { fail Refusal.no_such_part }
  limits.check_count(cells.size + 1)
  if air < 2 { fail Refusal.too_small_to_split(bubble) }

  // The old letter stays with the part that lies clockwise from the second side to the first.
  child = unused_letter(cells)
  plan.divide(edit cells, at, to, (from - to).floor_mod(ring.size), child)
  cells[at].air = air - air / 2
  with_air(cells, child, air / 2).sorted_by(cell => cell.name)
}

fn unused_letter(cells: [Cell]) -> Name {
  claim if succeeds {
    cells.all(cell => cell.name != result) and every earlier: Name {
      if 'A' <= earlier < result { cells.any(cell => cell.name == earlier) }
    }
  }

  for letter in u8('A')..='Z' {
    if cells.all(cell => cell.name != Char(letter)) { return Char(letter) }
  }

  fail Refusal.too_many_bubbles
}

fn joined(take foam: Foam, kept: Name, lost: Name) -> List<Cell> {
  claim if succeeds {
    every bubble: Name {
      if (old foam).air.has(bubble) and bubble != lost {
        any cell in result {
          cell.name == bubble
            and cell.air
              == (old foam).air_in(bubble)
                + if bubble == kept { (old foam).air_in(lost) } else { 0 }
        }
      }
    }
  }

  claim if succeeds { (old foam).can_join(kept, lost) }

  if not foam.can_join(kept, lost) { fail Refusal.no_such_part }
  foam.join(kept, lost)

  // A plan can't name a neighbor twice, so this is the last chance to say what's wrong.
  limits.check_foam(foam)
  cells_of(foam)
}

// No two bubbles share more than one film, so two walls can be sides of only one.
pub fn split_between(first: Wall, second: Wall) -> Edit? {
  bubble = if second.bounds(first.left) { first.left } else { try first.right }
  if first == second or not second.bounds(bubble) { return none }
  :split(bubble, plan.across(first, bubble), plan.across(second, bubble))
}
