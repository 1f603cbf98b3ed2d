import random
import ./edits { Edit, draft_from, edited, random_draft }
import ./model { Model }
import ./puzzles

fn verdict_on(draft: Draft) -> Verdict {
  var trial = Trial(draft)
  loop {
    trial.advance()
    if trial.verdict_on(draft) is some(verdict) { return verdict }
  }
}

fn verdict_after(number: Int, changes: [Edit]) -> Verdict {
  verdict_on(draft_from(number, changes))
}

test "each goal for the first puzzle's foam has its verdict" {
  expect verdict_after(1, []) == :par(1, 10, 5)
  expect verdict_after(1, [:set_goal(Goal { floating: [5] })]) == :already_met
  expect verdict_after(1, [:set_goal(Goal { floating: [6] })]) == :out_of_reach
  expect verdict_after(1, [:set_goal(Goal { floating: [2] })]) == :par(3, 10, 5)
}

test "an edit to the foam changes the verdict" {
  expect verdict_after(1, [:split('A', 'B', 'D')]) == :par(1, 13, 4)
  expect verdict_after(1, [:remove('B', 'C')]) == :already_met
  expect verdict_after(6, []) == :par(1, 20, 1)
  expect verdict_after(6, [:set_air('D', 4)]) == :par(2, 20, 18)
}

test "all three parts of a goal count" {
  air = each(5, 6)
  wish = Goal { floating: [4, 4], air, on_wire: 4 }
  expect verdict_after(1, [:split('A', 'B', 'D'), :set_goal(wish)])
    == if air == 5 { :par(1, 13, 3) } else { :out_of_reach }
}

test "each listed puzzle's draft has its par, unless that's over three" {
  set_time_limit(120s)
  number = each(1..=puzzles.all.size)
  verdict = verdict_after(number, [])
  if number == 15 {
    expect verdict == :out_of_reach
  } else {
    expect verdict is :par(pops, _, _) and pops == puzzles.all[number - 1].par
  }
}

test "a random draft has the verdict that the model finds" {
  set_time_limit(120s)
  var rng = random.new(each(0..30)), draft = random_draft(edit rng)
  while draft.cells.size > 9 { draft = random_draft(edit rng) }

  // A goal that some game reaches is seldom out of reach, so some drafts keep their own.
  var end = Model(draft.cells)
  for _ in 0..rng.below(4) { end = rng.choice(end.sequels()) else end }
  draft = edited(draft, :set_goal(end.arrangement())) catch _ { draft }

  (start, goal) = (Model(draft.cells), draft.goal())
  expect verdict_on(draft) == match start.fewest_pops(goal, 3) {
    some(0) => Verdict.already_met
    some(par) => {
      firsts = start.sequels()
      :par(par, firsts.size, firsts.count(next => next.fewest_pops(goal, par - 1) is not none))
    }
    none => :out_of_reach
  }
}

test "a trial's verdict is for its own foam and goal, under any title" {
  var trial = Trial(draft_from(1))
  expect trial.verdict_on(draft_from(1)) is none
  trial.advance()
  expect trial.verdict_on(draft_from(1, [:set_title("Other")])) == :par(1, 10, 5)
  expect trial.verdict_on(draft_from(1, [:set_air('A', 8)])) is none
  expect trial.verdict_on(draft_from(1, [:set_goal(Goal { floating: [3] })])) is none
}
