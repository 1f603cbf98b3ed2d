// Works out the par of a puzzle that a player has made. It works a little at a time, so that a page
// can go on drawing while it thinks.
import ./draft { Draft }
import ./foam { Foam }
import ./goal { Goal }
import ./turn { Pop, possible_pops, rehearse }

pub const highest_par = 3

// Of the `first_pops` that can be made, `winning` begin a win in par.
pub type Verdict = already_met | par(pops: Int, first_pops: Int, winning: Int) | out_of_reach

// The goal is met after just this many more pops, if they're well chosen.
pub spec fn wins_in(foam: Foam, goal: Goal, pops: Int) -> Bool {
  decreases max(pops, 0)

  if pops <= 0 { return goal.is_met_by(foam) }
  any pop in possible_pops(foam) { wins_in(rehearse(foam, pop).0, goal, pops - 1) }
}

// How many of these first pops begin a win of this length.
pub spec fn winners(foam: Foam, goal: Goal, firsts: [Pop], pops: Int) -> Int {
  firsts.count(pop => turn.can_pop(foam, pop) and wins_in(rehearse(foam, pop).0, goal, pops - 1))
}

pub spec fn is_true_of(verdict: Verdict, foam: Foam, goal: Goal) -> Bool {
  match verdict {
    :already_met => goal.is_met_by(foam)
    :par(pops, first_pops, winning) => 1 <= pops <= 3
      and wins_in(foam, goal, pops)
      and (every fewer in 0..pops { not wins_in(foam, goal, fewer) })
      and first_pops == possible_pops(foam).size
      and winning == winners(foam, goal, possible_pops(foam), pops)
    :out_of_reach => every pops in 0..=3 { not wins_in(foam, goal, pops) }
  }
}

// It looks for wins of one pop, then of two, and so on, trying each first pop in turn.
pub type Trial {
  draft: Draft,
  pops: Int = 1,
  tried: Int = 0,
  winning: Int = 0,
  verdict: Verdict? = none,
}
  claim 1 <= @pops <= 3 and 0 <= @tried <= possible_pops(@draft.foam).size
  claim every fewer in 1..@pops { not wins_in(@draft.foam, @draft.goal(), fewer) }
  claim @winning == winners(@draft.foam, @draft.goal(), possible_pops(@draft.foam)[..@tried], @pops)
  claim if @verdict is some(found) { is_true_of(found, @draft.foam, @draft.goal()) }

pub fn Trial.new(take draft: Draft) -> Trial { Trial { draft } }

// A title makes no difference to a verdict.
pub fn Trial.is_about(self, draft: Draft) -> Bool {
  @draft.cells == draft.cells and @draft.wish == draft.wish
}

// It's none while there's more to try, and for any other draft.
pub fn Trial.verdict_on(self, draft: Draft) -> Verdict? {
  claim if result is some(verdict) { is_true_of(verdict, draft.foam, draft.goal()) }

  if @is_about(draft) { @verdict } else { none }
}

// Plays a thousand turns or so.
pub fn Trial.advance(edit self) {
  (foam, goal) = (copy @draft.foam, @draft.goal())
  if goal.is_met_by(foam) {
    @verdict = :already_met
    return
  }

  firsts = possible_pops(foam)
  while @tried < firsts.size {
    if can_win(rehearse(foam, firsts[@tried]).0, goal, @pops - 1) { @winning += 1 }
    @tried += 1

    // The longest lines that follow one first pop are as many as all the shorter ones.
    if @pops == highest_par { return }
  }

  if @winning > 0 {
    @verdict = :par(@pops, firsts.size, @winning)
  } else if @pops == highest_par {
    @verdict = :out_of_reach
  } else {
    @pops += 1
    @tried = 0
  }
}

fn can_win(foam: Foam, goal: Goal, pops: Int) -> Bool {
  claim result == wins_in(foam, goal, pops)

  if pops <= 0 { return goal.is_met_by(foam) }
  for pop in possible_pops(foam) {
    if can_win(rehearse(foam, pop).0, goal, pops - 1) { return true }
  }

  false
}
