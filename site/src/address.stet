// Which puzzle the page's address asks for.
import router
import ./blowing { blow }
import ./draft { Draft }
import ./link
import ./puzzles { Puzzle }

// The listed puzzles are numbered from 1.
pub type Source = listed(number: Int) | fresh(seed: Int) | made(draft: Draft, par: Int)

// A made puzzle is only a `candidate` until its par has been worked out.
pub type Request = nothing | puzzle(Source) | candidate(Draft) | workshop(Draft) | unreadable

const seeds = 100_000

pub live requested = request_in(
  router.query("puzzle"),
  router.query("foam"),
  router.query("made"),
  router.query("draft"),
)

fn request_in(puzzle: Text?, foam: Text?, made: Text?, draft: Text?) -> Request {
  if puzzle?.to_int() is some(number) and 1 <= number <= puzzles.all.size {
    return :puzzle(:listed(number))
  }

  if foam?.to_int() is some(seed) and 0 <= seed < seeds { return :puzzle(:fresh(seed)) }
  if made is some(text) { return :candidate(link.read(text) else return :unreadable) }
  if draft is some(text) { return :workshop(link.read(text) else return :unreadable) }
  if puzzle is none and foam is none { :nothing } else { :unreadable }
}

pub fn of_made(draft: Draft) -> Href { "?made={link.write(draft)}" }

pub fn of_workshop(draft: Draft) -> Href { "?draft={link.write(draft)}" }

pub fn Source.puzzle(self) -> Puzzle {
  match self {
    :listed(number) => puzzles.all[number - 1]
    :fresh(seed) => blow(seed)
    :made(draft, par) => draft.puzzle(par)
  }
}

// An address that names no puzzle would stand for another one after a win and a reload.
pub fn pin(source: Source?) {
  if source is some(:listed(number)) and @requested is not :puzzle(_) {
    router.replace("?puzzle={number}")
  }
}

// After the last listed puzzle, the fresh ones go on without end.
pub fn go_past(source: Source?) {
  match source {
    some(:listed(number)) if number < puzzles.all.size => router.push("?puzzle={number + 1}")
    else => go_to_fresh(source)
  }
}

// It never picks the current seed, since an address that doesn't change would do nothing.
pub fn go_to_fresh(current: Source?) {
  last = if current is some(:fresh(seed)) { seed } else { 0 }
  router.push("?foam={(last + 1 + Random.below(seeds - 1)) % seeds}")
}
