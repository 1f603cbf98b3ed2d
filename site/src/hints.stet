// Works out a hint, a little at each frame.
import ./foam { Foam }
import ./puzzles { Puzzle }
import ./search { Search }
import ./turn { Pop }

// Each pop more would take about twenty times as long.
pub const pops_ahead = 3
const positions_a_frame = 16

pub type Hint = next(pop: Pop, pops_needed: Int) | out_of_reach

pub var hint: Hint? = none
pub live suggestion: Pop? = if @hint is some(:next(pop, _)) { pop } else { none }

pub action think(start: Foam, puzzle: Puzzle, pops_so_far: Int) {
  skip if running

  if pops_so_far == 0 and puzzle.opening is some(pop) { @hint = :next(pop, puzzle.par) }

  var hunt = Search(start, puzzle.goal, pops_ahead)
  while @hint is none {
    _ = await Window.next_frame()
    @hint = look_further(edit hunt)
  }
}

fn look_further(edit hunt: Search) -> Hint? {
  for _ in 0..positions_a_frame {
    match hunt.advance() {
      some(:found(pops)) => return :next(pops[0], pops.size)
      some(:out_of_reach) => return :out_of_reach
      none => continue
    }
  }

  none
}

pub fn forget() {
  think.stop()
  @hint = none
}
