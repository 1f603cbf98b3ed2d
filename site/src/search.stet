// Looks for the shortest way to a goal. It works a little at a time, so that a page can go on
// drawing while it thinks.
import ./foam { Foam }
import ./goal { Goal }
import ./turn { Pop, play, possible_pops }

pub type Outcome = found(List<Pop>) | out_of_reach

data Position { foam: Foam, pops: List<Pop> = [] }

// It tries every line of one pop, then every line of two, and so on, and so it holds few positions.
pub type Search {
  start: Foam,
  goal: Goal,
  most_pops: Int,
  depth: Int = 0,
  waiting: List<Position> = [],
}

pub fn Search.new(take start: Foam, take goal: Goal, most_pops: Int) -> Search {
  Search { start, goal, most_pops }
}

// Tries the pops from one more position. It returns none while there's more to try.
pub fn Search.advance(edit self) -> Outcome? {
  position = @waiting.pop() else {
    if @depth >= @most_pops { return :out_of_reach }
    @depth += 1
    @waiting.push(Position { foam: @start })
    return none
  }

  for pop in possible_pops(position.foam) {
    var next = Position { foam: position.foam, pops: position.pops + [pop] }
    _ = play(edit next.foam, pop)
    if next.pops.size < @depth {
      @waiting.push(next)
    } else if @goal.is_met_by(next.foam) {
      return :found(next.pops)
    }
  }

  none
}

pub fn solve(foam: Foam, goal: Goal, most_pops: Int) -> Outcome {
  var search = Search(foam, goal, most_pops)
  loop {
    if search.advance() is some(outcome) { return outcome }
  }
}
