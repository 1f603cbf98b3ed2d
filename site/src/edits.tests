import random { Rng }
import ./model { Model }
import ./puzzles
import ./samples { census }

// The draft that the workshop begins with, from a puzzle that's numbered from 1, after some edits.
pub fn draft_from(number: Int, changes: [Edit] = []) -> Draft {
  var draft = Draft.of(puzzles.all[number - 1])
  for change in changes { draft = edited(draft, change) }
  draft
}

// An edit to the foam, which may well break a limit. Air is often at one of its extremes.
pub fn random_edit(draft: Draft, edit rng: Rng) -> Edit {
  Cell { name, ring, .. } = draft.cells[rng.below(draft.cells.size)]
  at = rng.below(ring.size)
  (first, second) = (ring[at], ring[(at + 1 + rng.below(ring.size - 1)) % ring.size])
  match rng.below(6) {
    0 => :set_air(name, rng.below(32))
    1 => :set_air(name, [1, 30][rng.below(2)])
    2 | 3 => :split(name, first, second)
    else => :remove(name, if first == plan.wire { second } else { first })
  }
}

pub fn random_draft(edit rng: Rng) -> Draft {
  var draft = draft_from(1 + rng.below(puzzles.all.size))
  for _ in 0..rng.below(80) {
    draft = edited(draft, random_edit(draft, edit rng)) catch _ { continue }
  }

  draft
}

test "the part that lies clockwise from the first side to the second takes the new letter" {
  foam = draft_from(1, [:split('A', 'B', 'D')]).foam
  expect census(foam) == "A5/5 B6/5 C8/4 D5/5 E7/4 F6/4 G4/4"
  expect foam.is_floating('G') and plan.ring_of(foam.walls, 'G') == ['A', 'B', 'C', 'D']

  other_way = draft_from(1, [:split('A', 'D', 'B')])
  expect census(other_way.foam) == "A5/4 B6/5 C8/4 D5/5 E7/4 F6/4 G4/5"
  expect cells_of(edited(other_way, :remove('G', 'A')).foam) == cells_of(draft_from(1).foam)
}

test "removing a film moves no other air, and frees a letter for the next split" {
  draft = draft_from(1, [:remove('B', 'C')])
  expect census(draft.foam) == "A9/4 B14/4 D5/4 E7/4 F6/4"
  expect census(edited(draft, :split('B', plan.wire, 'A')).foam) == "A9/5 B7/4 C7/4 D5/4 E7/4 F6/4"
}

test "an edit that would break a limit is refused, with its reason" {
  expect draft_from(1, [:set_air('A', 0)]) fails :bad_air('A', 0)
  expect draft_from(1, [:set_air('A', 31)]) fails :bad_air('A', 31)
  expect draft_from(1, [:set_air('A', 1), :split('A', 'B', 'D')]) fails :too_small_to_split('A')
  expect draft_from(1, [:remove('A', 'B'), :remove('A', 'E')]) fails :two_stretches('A')
  expect draft_from(1, [
    :remove('B', 'C'), :remove('D', 'E'), :remove('B', 'D'),
  ]) fails :too_few_bubbles
  expect draft_from(1, [:split('A', 'B', 'C'), :remove('B', 'C')]) fails :too_few_sides('G')
  expect draft_from(1, [
    :split('A', 'B', 'C'), :split('G', 'A', 'C'), :remove('B', 'C'),
  ]) fails :several_films('A', 'B')
  expect draft_from(15, [:split('A', 'B', 'D')]) fails :too_many_bubbles
  expect draft_from(15, [:remove('E', 'F')]) fails :bad_air('E', 35)
  expect draft_from(15, [:remove('A', 'F')]).foam.air_in('A') == 30
}

test "so is one that names a part which isn't there" {
  changes: List<Edit> = [
    :set_air('Z', 5), :split('A', 'B', 'B'), :split('A', 'B', plan.wire), :remove('B', 'D'),
    :remove('B', plan.wire), :remove('A', 'A'),
  ]

  for change in changes { expect draft_from(1, [change]) fails :no_such_part }
}

test "random edits do what the model says, and are refused just when it breaks a limit" (
  seed: u32,
) {
  set_time_limit(120s)
  var rng = random.new(seed), draft = draft_from(1 + rng.below(puzzles.all.size))
  for _ in 0..40 {
    change = random_edit(draft, edit rng)
    var model = Model(draft.cells)
    match change {
      :set_air(bubble, puffs) => model.air[bubble] = puffs
      :split(bubble, first, second) => model.split(bubble, first, second)
      :remove(a, b) => model.join(min(a, b), max(a, b))
      else => panic("it isn't an edit to the foam")
    }

    draft = edited(draft, change) catch _ {
      expect not model.is_within_limits()
      continue
    }

    expect model.is_within_limits() and cells_of(draft.foam) == model.cells()
  }
}
