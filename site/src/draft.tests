import ./blowing { blow }
import ./samples { flower, honeycomb, trefoil }

const one_square = Goal { floating: [4] }

fn draft_of(text: Str) -> Draft { Draft("Sample", one_square, plan.read(text)) }

test "every listed puzzle begins a draft, with its own foam and goal" {
  for puzzle in puzzles.all {
    draft = Draft.of(puzzle)
    expect draft.title == "My foam" and draft.goal() == puzzle.goal
    expect draft.foam == plan.foam_of(puzzle.plan)
  }
}

test "so does a fresh one" {
  set_time_limit(120s)
  puzzle = blow(each(0..10))
  expect Draft.of(puzzle).foam == plan.foam_of(puzzle.plan)
}

test "a foam may have 4 to 13 bubbles, of 1 to 30 puffs" {
  expect draft_of(trefoil.replace("A5", "A1").replace("B6", "B30")).foam.total_air == 46
  expect draft_of(honeycomb).foam.air.size == 13
  expect draft_of("A5:*BC B5:*CA C5:*AB") fails :too_few_bubbles
  expect draft_of("{honeycomb} N1:ABC") fails :too_many_bubbles
  for puffs in [Int.min_value(), 0, 31, Int.max_value()] {
    expect draft_of(flower.replace("A9", "A{puffs}")) fails :bad_air('A', _)
  }
}

test "a ring has to agree with its neighbors, even one that builds no wall" {
  // D floats and has the last letter, so its three films are built by the others.
  outer = "A5:*BDC B5:*CDA C5:*ADB"
  for ring in ["ABC", "BCA", "CAB"] { expect draft_of("{outer} D5:{ring}").foam.air.size == 4 }
  for ring in ["", "A", "AB", "ACB", "ABCA", "ABD", "ABC*"] {
    expect draft_of("{outer} D5:{ring}") fails :not_a_foam
  }
}

test "a foam is one piece, in a wire, with no letter used twice" {
  expect draft_of("{trefoil} E5:FGH F5:EHG G5:EFH H5:EGF") fails :not_a_foam
  expect draft_of("E5:FGH F5:EHG G5:EFH H5:EGF") fails :not_a_foam
  expect draft_of("{trefoil} E5:FGH F6:*GEH G7:*HEF H8:*FEG") fails :not_a_foam
  expect draft_of("A5:*BDC B5:*CDA C5:*ADB D5:ABC D6:ABC") fails :not_a_foam
}

test "a goal and a title have their limits" {
  cells = plan.read(flower)
  _ = Draft("é".repeat(24), Goal { floating: [12, 2, 12], air: 390, on_wire: 12 }, cells)
  _ = Draft("x", Goal { floating: [2], air: 1, on_wire: 2 }, cells)
  for title in ["", "x".repeat(25)] { expect Draft(title, one_square, cells) fails :bad_title }
  for air in [0, 391] {
    expect Draft("x", Goal { ..one_square, air }, cells) fails :bad_goal_air
  }

  for on_wire in [1, 13] {
    expect Draft("x", Goal { ..one_square, on_wire }, cells) fails :bad_on_wire
  }

  bad_counts: List<List<Int>> = [[], [1], [4, 13], [4, 4, 4, 4]]
  for floating in bad_counts {
    expect Draft("x", Goal { floating }, cells) fails :bad_floating
  }
}

expect Draft("x", Goal { floating: [5, 3, 4] }, plan.read(flower)).goal().floating == [3, 4, 5]
