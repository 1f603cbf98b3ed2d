// How bubbles trade air. In a round, each film passes one puff from the bubble with fewer sides to
// the bubble with more.
import ./foam { Foam }
import ./mesh { has_a_wall }
import ./walls { Name, Wall }

// One puff, and the id of the film that it goes through.
pub data Leak { from: Name, to: Name, film: Int }

// Which way a wall leaks, if it does. How much air the bubbles hold has no say in it.
pub fn direction(foam: Foam, wall: Wall) -> Leak? {
  claim every from: Name {
    every to: Name {
      (result == Leak { from, to, film: wall.id })
        == (wall.parts(from, to) and foam.sides_of(from) < foam.sides_of(to))
    }
  }

  (left, right) = (wall.left, try wall.right)
  difference = foam.sides_of(right) - foam.sides_of(left)
  if difference == 0 { return none }
  (from, to) = if difference > 0 { (left, right) } else { (right, left) }
  Leak { from, to, film: wall.id }
}

// The leak goes through a film between its two bubbles, toward the one with more sides.
pub spec fn is_lawful(foam: Foam, leak: Leak) -> Bool {
  foam.sides_of(leak.from) < foam.sides_of(leak.to)
    and any wall in foam.walls { wall.id == leak.film and wall.parts(leak.from, leak.to) }
}

// The leaks of one round. A bubble gives only the air that it began the round with. If that won't
// go round, the neighbors with the most sides come first, and then the earliest letters.
pub fn next_leaks(foam: Foam) -> List<Leak> {
  claim every leak in result { is_lawful(foam, leak) }
  claim every bubble: Name {
    given_by(result, bubble) == min(given_by(outlets(foam), bubble), foam.air_in(bubble))
  }

  queue = outlets(foam).sorted_by(leak => (-foam.sides_of(leak.to), leak.to))
  var leaks = List<Leak>()
  for at, leak in queue {
    invariant every bubble: Name {
      given_by(leaks, bubble) == min(given_by(queue[..at], bubble), foam.air_in(bubble))
    }

    if given_by(leaks, leak.from) < foam.air_in(leak.from) { leaks.push(leak) }
  }

  leaks
}

// The leaks that there would be if no bubble ran short.
fn outlets(foam: Foam) -> List<Leak> {
  claim every bubble: Name {
    given_by(result, bubble) == foam.walls.count(wall => drains(foam, wall, bubble))
  }

  foam.walls.filter_map(wall => direction(foam, wall))
}

// The wall is a film between this bubble and one that has more sides.
spec fn drains(foam: Foam, wall: Wall, bubble: Name) -> Bool {
  right = wall.right else return false
  other = if wall.left == bubble { right } else { wall.left }
  wall.bounds(bubble) and foam.sides_of(bubble) < foam.sides_of(other)
}

pub fn given_by(leaks: [Leak], bubble: Name) -> Int { leaks.count(leak => leak.from == bubble) }

pub fn gain_of(leaks: [Leak], bubble: Name) -> Int {
  leaks.count(leak => leak.to == bubble) - given_by(leaks, bubble)
}

// Plays one round, and returns its leaks.
pub fn trade(edit foam: Foam) -> List<Leak> {
  claim result == next_leaks(old foam)
  claim every bubble: Name {
    foam.air_in(bubble) == (old foam).air_in(bubble) + gain_of(result, bubble)
  }

  claim foam.total_air == old foam.total_air
  claim foam.walls == old foam.walls and foam.air.size == old foam.air.size

  leaks = next_leaks(foam)
  prove every leak in leaks { has_a_wall(foam.walls, leak.to) }
  pass_puffs(edit foam, leaks)
  leaks
}

// Each puff has somewhere to go, and no bubble is to give more than it has.
pub spec fn can_pass(foam: Foam, leaks: [Leak]) -> Bool {
  (every leak in leaks { leak.from != leak.to and foam.air.has(leak.to) })
    and every bubble: Name { given_by(leaks, bubble) <= foam.air_in(bubble) }
}

pub fn pass_puffs(edit foam: Foam, leaks: [Leak]) {
  proved require can_pass(foam, leaks)
  claim never panics
  claim every bubble: Name {
    foam.air_in(bubble) == (old foam).air_in(bubble) + gain_of(leaks, bubble)
  }

  claim foam.total_air == old foam.total_air
  claim foam.walls == old foam.walls and foam.air.size == old foam.air.size

  for at, leak in leaks {
    invariant every bubble: Name {
      foam.air_in(bubble) == (old foam).air_in(bubble) + gain_of(leaks[..at], bubble)
    }

    invariant foam.walls == old foam.walls

    prove given_by(leaks[..at], leak.from) < given_by(leaks, leak.from)
    prove has_a_wall(foam.walls, leak.to)
    foam.pass_puff(leak.from, leak.to)
  }
}
