// Works out the par of a puzzle that a player has made. It works a little at a time, so that a page
// can go on drawing while it thinks.
import ./foam { Foam }
import ./goal { Goal }
import ./turn { Pop, possible_pops, rehearse }

pub const highest_par = 3

// Of the `first_pops` that can be made, `winning` begin a win in par.
pub type Verdict = already_met | par(pops: Int, first_pops: Int, winning: Int) | out_of_reach

// The goal is met after just this many more pops, if they're well chosen.
pub spec fn wins_in(foam: Foam, goal: Goal, pops: Int) -> Bool {
  decreases max(pops, 0)

  if pops <= 0 { return goal.is_met_by(foam) }
  any pop in possible_pops(foam) { wins_in(rehearse(foam, pop).0, goal, pops - 1) }
}

// How many of these first pops begin a win of this length.
pub spec fn winners(foam: Foam, goal: Goal, firsts: [Pop], pops: Int) -> Int {
  firsts.count(pop => turn.can_pop(foam, pop) and wins_in(rehearse(foam, pop).0, goal, pops - 1))
}

pub spec fn is_true_of(verdict: Verdict, foam: Foam, goal: Goal) -> Bool {
  match verdict {
    :already_met => goal.is_met_by(foam)
    :par(pops, first_pops, winning) => 1 <= pops <= 3
      and wins_in(foam, goal, pops)
      and (every fewer in 0..pops { not wins_in(foam, goal, fewer) })
      and first_pops == possible_pops(foam).size
      and winning == winners(foam, goal, possible_pops(foam), pops)
    :out_of_reach => every pops in 0..=3 { not wins_in(foam, goal, pops) }
  }
}

// It looks for wins of one pop, then of two, and so on, trying each first pop in turn.
pub type Trial {
  pub readonly foam: Foam,
  pub readonly goal: Goal,
  pops: Int = 1,
  tried: Int = 0,
  winning: Int = 0,
}
  claim 1 <= @pops <= 3 and 0 <= @tried <= possible_pops(@foam).size
  claim every fewer in 1..@pops { not wins_in(@foam, @goal, fewer) }
  claim @winning == winners(@foam, @goal, possible_pops(@foam)[..@tried], @pops)

pub fn Trial.new(take foam: Foam, take goal: Goal) -> Trial { Trial { foam, goal } }

// Plays a thousand turns or so. It returns none while there's more to try.
pub fn Trial.advance(edit self) -> Verdict? {
  claim identical(@foam, old @foam) and @goal == old @goal
  claim if result is some(verdict) { is_true_of(verdict, @foam, @goal) }

  if @goal.is_met_by(@foam) { return :already_met }
  firsts = possible_pops(@foam)
  while @tried < firsts.size {
    if can_win(rehearse(@foam, firsts[@tried]).0, @goal, @pops - 1) { @winning += 1 }
    @tried += 1

    // The longest lines that follow one first pop are as many as all the shorter ones.
    if @pops == highest_par { return none }
  }

  if @winning > 0 { return :par(@pops, firsts.size, @winning) }
  if @pops == highest_par { return :out_of_reach }
  @pops += 1
  @tried = 0
  none
}

fn can_win(foam: Foam, goal: Goal, pops: Int) -> Bool {
  claim result == wins_in(foam, goal, pops)

  if pops <= 0 { return goal.is_met_by(foam) }
  for pop in possible_pops(foam) {
    if can_win(rehearse(foam, pop).0, goal, pops - 1) { return true }
  }

  false
}
