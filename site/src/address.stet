// Which puzzle the page's address asks for.
import router
import ./blowing { blow }
import ./puzzles { Puzzle }

// The listed puzzles are numbered from 1.
pub type Source = listed(number: Int) | fresh(seed: Int)

const seeds = 100_000

pub live requested = source_in(router.query("puzzle")?.to_int(), router.query("foam")?.to_int())

fn source_in(puzzle: Int?, foam: Int?) -> Source? {
  if puzzle is some(number) and 1 <= number <= puzzles.all.size { return :listed(number) }
  if foam is some(seed) and 0 <= seed < seeds { return :fresh(seed) }
  none
}

pub fn Source.puzzle(self) -> Puzzle {
  match self {
    :listed(number) => puzzles.all[number - 1]
    :fresh(seed) => blow(seed)
  }
}

// After the last listed puzzle, the fresh ones go on without end.
pub fn go_past(source: Source) {
  match source {
    :listed(number) if number < puzzles.all.size => router.push("?puzzle={number + 1}")
    else => go_to_fresh(source)
  }
}

// It never picks the current seed, since an address that doesn't change would do nothing.
pub fn go_to_fresh(current: Source) {
  last = if current is :fresh(seed) { seed } else { 0 }
  router.push("?foam={(last + 1 + Random.below(seeds - 1)) % seeds}")
}
