// How bubbles trade air. In a round, each film passes one puff from the bubble with fewer sides to
// the bubble with more.
import ./foam { Foam }
import ./mesh { has_a_wall }
import ./walls { Name, Wall }

// One puff, and the id of the film that it goes through.
pub data Leak { from: Name, to: Name, film: Int }

// Which way a wall leaks, if it does. How much air the bubbles hold has no say in it.
pub fn direction(foam: Foam, wall: Wall) -> Leak? {
  claim every from: Name {
    every to: Name {
      (result == Leak { from, to, film: wall.id })
        == (wall.parts(from, to) and foam.sides_of(from) < foam.sides_of(to))
    }
  }

  (left, right) = (wall.left, try wall.right)
  difference = foam.sides_of(right) - foam.sides_of(left)
  if difference == 0 { return none }
  (from, to) = if difference > 0 { (left, right) } else { (right, left) }
  Leak { from, to, film: wall.id }
}

// The leak goes through a film between its two bubbles, toward the one with more sides.
pub spec fn is_lawful(foam: Foam, leak: Leak) -> Bool {
  foam.sides_of(leak.from) < foam.sides_of(leak.to)
    and any wall in foam.walls { wall.id == leak.film and wall.parts(leak.from, leak.to) }
}

// The leaks of one round. A bubble gives only the air that it began the round with. If that won't
// go round, the neighbors with the most sides come first, and then the earliest letters.
pub fn next_leaks(foam: Foam) -> List<Leak> {
  claim every leak in result { is_lawful(foam, leak) }
  claim every bubble: Name {
    given_by(result, bubble) == min(given_by(outlets(foam), bubble), foam.air_in(bubble))
  }

  // A film passes one puff at most, whichever way.
  claim every film: Int { passed_by(result, film) <= 1 }

  // A bubble that's short never passes over a neighbor for one that ranks lower.
  claim every outlet in outlets(foam) {
    every leak in result {
      if leak.from == outlet.from and foam.outranks(outlet.to, leak.to) { result.has(outlet) }
    }
  }

  queue = outlets(foam).sorted_by(leak => (-foam.sides_of(leak.to), leak.to))
  prove every later in 0..queue.size {
    every earlier in 0..later { not foam.outranks(queue[later].to, queue[earlier].to) }
  }

  var leaks = List<Leak>()
  for at, leak in queue {
    invariant every passed in leaks { is_lawful(foam, passed) }
    invariant every bubble: Name {
      given_by(leaks, bubble) == min(given_by(queue[..at], bubble), foam.air_in(bubble))
    }

    invariant every film: Int { passed_by(leaks, film) <= passed_by(queue[..at], film) }

    invariant every outlet in queue[..at] {
      leaks.has(outlet) or given_by(leaks, outlet.from) >= foam.air_in(outlet.from)
    }

    invariant every outlet in queue {
      every passed in leaks {
        if passed.from == outlet.from and foam.outranks(outlet.to, passed.to) { leaks.has(outlet) }
      }
    }

    if given_by(leaks, leak.from) < foam.air_in(leak.from) { leaks.push(leak) }
  }

  leaks
}

// The leaks that there would be if no bubble ran short.
fn outlets(foam: Foam) -> List<Leak> {
  claim every leak in result { is_lawful(foam, leak) }
  claim every bubble: Name {
    given_by(result, bubble) == foam.walls.count(wall => drains(foam, wall, bubble))
  }

  claim every film: Int { passed_by(result, film) <= 1 }
  claim every wall in foam.walls {
    if direction(foam, wall) is some(leak) { result.has(leak) }
  }

  prove every film: Int { foam.walls.count(wall => wall.id == film) <= 1 }
  var leaks = List<Leak>()
  for at, wall in foam.walls {
    invariant every film: Int {
      passed_by(leaks, film) <= foam.walls[..at].count(it => it.id == film)
    }

    invariant every bubble: Name {
      given_by(leaks, bubble) == foam.walls[..at].count(it => drains(foam, it, bubble))
    }

    if direction(foam, wall) is some(leak) { leaks.push(leak) }
  }

  leaks
}

// The wall is a film between this bubble and one that has more sides.
spec fn drains(foam: Foam, wall: Wall, bubble: Name) -> Bool {
  right = wall.right else return false
  other = if wall.left == bubble { right } else { wall.left }
  wall.bounds(bubble) and foam.sides_of(bubble) < foam.sides_of(other)
}

pub fn given_by(leaks: [Leak], bubble: Name) -> Int { leaks.count(leak => leak.from == bubble) }

pub spec fn passed_by(leaks: [Leak], film: Int) -> Int { leaks.count(leak => leak.film == film) }

pub fn gain_of(leaks: [Leak], bubble: Name) -> Int {
  leaks.count(leak => leak.to == bubble) - given_by(leaks, bubble)
}

// Plays one round, and returns its leaks.
pub fn trade(edit foam: Foam) -> List<Leak> {
  claim result == next_leaks(old foam) and can_pass(old foam, result)
  claim every bubble: Name {
    foam.air_in(bubble) == (old foam).air_in(bubble) + gain_of(result, bubble)
  }

  claim foam.total_air == old foam.total_air
  claim foam.walls == old foam.walls and foam.air.size == old foam.air.size
  claim every bubble: Name { foam.air.has(bubble) == (old foam).air.has(bubble) }

  leaks = next_leaks(foam)
  pass_puffs(edit foam, leaks)
  leaks
}

// Each puff has somewhere to go, and no bubble is to give more than it has.
pub fn can_pass(foam: Foam, leaks: [Leak]) -> Bool {
  leaks.all(leak => leak.from != leak.to and foam.air.has(leak.to))
    and leaks.all(leak => given_by(leaks, leak.from) <= foam.air_in(leak.from))
}

pub fn pass_puffs(edit foam: Foam, leaks: [Leak]) {
  proved require can_pass(foam, leaks)
  claim never panics
  claim terminates
  claim every bubble: Name {
    foam.air_in(bubble) == (old foam).air_in(bubble) + gain_of(leaks, bubble)
  }

  claim foam.total_air == old foam.total_air
  claim foam.walls == old foam.walls and foam.air.size == old foam.air.size
  claim every bubble: Name { foam.air.has(bubble) == (old foam).air.has(bubble) }

  for at, leak in leaks {
    invariant every bubble: Name {
      foam.air_in(bubble) == (old foam).air_in(bubble) + gain_of(leaks[..at], bubble)
    }

    invariant foam.walls == old foam.walls

    prove given_by(leaks[..at], leak.from) < given_by(leaks, leak.from)
    prove has_a_wall(foam.walls, leak.to)
    foam.pass_puff(leak.from, leak.to)
  }
}
