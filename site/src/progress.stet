// The player's best scores, which the browser keeps.
import json { Json }
import storage
import ./puzzles { Puzzle }

// Scores go by title, so that puzzles can be added or reordered.
data Scores { fewest_pops: Map<Text, Int> = Map() }
Scores is Json

live scores = storage.slot("scores", Scores {})

// It's 0 for a puzzle that hasn't been solved.
pub fn stars_of(puzzle: Puzzle) -> Int {
  puzzle.stars_for(@scores.value.fewest_pops.get(puzzle.title) else return 0)
}

pub fn first_unsolved() -> Int { (puzzles.all.find_where(it => stars_of(it) == 0) else 0) + 1 }

pub fn record(title: Str, pops: Int) {
  @scores.change(it => it.fewest_pops[title] = min(pops, it.fewest_pops.get(title) else pops))
}
