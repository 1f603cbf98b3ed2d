import random
import ./blowing { blow }
import ./edits { draft_from, random_draft }
import ./model { Model }
import ./samples { census, flower, honeycomb, trefoil }
import ./turn { Pop, play, possible_pops }

const one_square = Goal { floating: [4] }

fn draft_of(text: Str) -> Draft { Draft("Sample", one_square, plan.read(text)) }

test "every listed puzzle begins a draft, with its own foam and goal" {
  for puzzle in puzzles.all {
    draft = Draft.of(puzzle)
    expect draft.title == "My foam" and draft.goal() == puzzle.goal
    expect draft.foam == plan.foam_of(puzzle.plan)
  }
}

test "so does a fresh one" {
  set_time_limit(120s)
  puzzle = blow(each(0..10))
  expect Draft.of(puzzle).foam == plan.foam_of(puzzle.plan)
}

test "a foam may have 4 to 13 bubbles, of 1 to 30 puffs" {
  expect draft_of(trefoil.replace("A5", "A1").replace("B6", "B30")).foam.total_air == 46
  expect draft_of(honeycomb).foam.air.size == 13
  expect draft_of("A5:*BC B5:*CA C5:*AB") fails :too_few_bubbles
  expect draft_of("{honeycomb} N1:ABC") fails :too_many_bubbles
  for puffs in [Int.min_value(), 0, 31, Int.max_value()] {
    expect draft_of(flower.replace("A9", "A{puffs}")) fails :bad_air('A', _)
  }
}

test "a ring has to agree with its neighbors, even one that builds no wall" {
  // D floats and has the last letter, so its three films are built by the others.
  outer = "A5:*BDC B5:*CDA C5:*ADB"
  for ring in ["ABC", "BCA", "CAB"] { expect draft_of("{outer} D5:{ring}").foam.air.size == 4 }
  for ring in ["", "A", "AB", "ACB", "ABCA", "ABD", "ABC*"] {
    expect draft_of("{outer} D5:{ring}") fails :not_a_foam
  }
}

test "a foam is one piece, in a wire, with no letter used twice" {
  expect draft_of("{trefoil} E5:FGH F5:EHG G5:EFH H5:EGF") fails :not_a_foam
  expect draft_of("E5:FGH F5:EHG G5:EFH H5:EGF") fails :not_a_foam
  expect draft_of("{trefoil} E5:FGH F6:*GEH G7:*HEF H8:*FEG") fails :not_a_foam
  expect draft_of("A5:*BDC B5:*CDA C5:*ADB D5:ABC D6:ABC") fails :not_a_foam
}

test "a goal and a title have their limits" {
  cells = plan.read(flower)
  _ = Draft("é".repeat(24), Goal { floating: [12, 2, 12], air: 390, on_wire: 12 }, cells)
  _ = Draft("x", Goal { floating: [2], air: 1, on_wire: 2 }, cells)
  for title in ["", "x".repeat(25)] { expect Draft(title, one_square, cells) fails :bad_title }
  for air in [0, 391] {
    expect Draft("x", Goal { ..one_square, air }, cells) fails :bad_goal_air
  }

  for on_wire in [1, 13] {
    expect Draft("x", Goal { ..one_square, on_wire }, cells) fails :bad_on_wire
  }

  bad_counts: List<List<Int>> = [[], [1], [4, 13], [4, 4, 4, 4]]
  for floating in bad_counts {
    expect Draft("x", Goal { floating }, cells) fails :bad_floating
  }
}

expect Draft("x", Goal { floating: [5, 3, 4] }, plan.read(flower)).goal().floating == [3, 4, 5]

// The draft that's made after these pops, such as "AB DE", in a puzzle that's numbered from 1.
pub fn draft_after(number: Int, pairs: Str) -> Draft {
  puzzle = puzzles.all[number - 1]
  var foam = plan.foam_of(puzzle.plan)
  for pair in pairs.words() {
    _ = play(edit foam, Pop { kept: Char(pair[0]), lost: Char(pair[1]) })
  }

  Draft.of_game(foam, puzzle.goal)
}

test "a draft from the middle of a game keeps its letters, gaps and all" {
  draft = draft_after(1, "BC")
  expect census(draft.foam) == "A9/4 B14/4 D5/4 E7/4 F6/4"
  expect plan.ring_of(draft_after(6, "AD").foam.walls, 'A') == [plan.wire, 'E', 'J', 'H', 'F']
}

test "a game's foam that breaks a limit is refused, with its reason" {
  expect draft_after(10, "AB") fails :bad_air('A', 31)
  expect draft_after(6, "AH") fails :too_few_bubbles
  expect draft_after(4, "BH") fails :several_films('B', 'G')
  expect draft_after(1, "AB AD") fails :two_stretches('A')

  // G begins with three sides, and the film between B and C ends at one of its corners.
  var foam = copy draft_from(1, [:split('A', 'B', 'C')]).foam
  _ = play(edit foam, Pop { kept: 'B', lost: 'C' })
  expect Draft.of_game(foam, one_square) fails :too_few_sides('G')
}

// Returns the foam and the model after the pop.
fn check_draft_after(take foam: Foam, take model: Model, pop: Pop) -> ignorable (Foam, Model) {
  _ = play(edit foam, pop)
  model.pop(pop.kept, pop.lost)
  draft = Draft.of_game(foam, one_square) catch _ {
    expect not model.is_within_limits()
    return (foam, model)
  }

  expect model.is_within_limits() and draft.cells == model.cells()
  (foam, model)
}

test "each first pop's draft is the model's foam, and is refused just when that breaks a limit" {
  set_time_limit(120s)
  cells = plan.read(puzzles.all[each(0..puzzles.all.size)].plan)
  foam = plan.build(cells)
  for pop in possible_pops(foam) { check_draft_after(foam, Model(cells), pop) }
}

test "so is each position of a random game of a made puzzle, down to the last bubble" (seed: u32) {
  set_time_limit(120s)
  var rng = random.new(seed)
  start = random_draft(edit rng)
  var foam = start.foam, model = Model(start.cells)
  while rng.choice(possible_pops(foam)) is some(pop) {
    (foam, model) = check_draft_after(foam, model, pop)
  }
}
