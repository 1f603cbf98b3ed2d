// A foam is its walls and the air in each bubble. Only the functions here can change either.
import ./mesh { fill_frame, fit_together, has_a_wall }
import ./rewiring { adjoin_once_joined, without_film }
import ./walls { Name, Region, Wall, adjoin, ends_on, films_between, sides }

pub type Foam {
  pub readonly walls: List<Wall>,
  pub readonly air: Map<Name, Int>,
  pub readonly total_air: Int,
}
  // Every puff is in some bubble, and no bubble owes any.
  claim @air.values().sum() == @total_air and @total_air > 0
  claim every _, puffs in @air { puffs >= 0 }
  // Each wall's bubbles exist, each bubble has a wall, and they fit together in a flat frame.
  claim fill_frame(@walls, @air)
  claim @walls.all_distinct(wall => wall.id)

pub fn Foam.new(take walls: List<Wall>, take air: Map<Name, Int>) -> Foam {
  require air.all((_, puffs) => puffs > 0)
  require fit_together(walls, air)
  require every at, wall in walls { wall.id == at }

  total_air = air.values().sum()
  Foam { walls, air, total_air }
}

pub fn Foam.bubbles(self) -> List<Name> { @air.keys().sorted() }

// A bubble that's gone holds nothing.
pub fn Foam.air_in(self, bubble: Name) -> Int { @air.get(bubble) else 0 }

pub fn Foam.sides_of(self, bubble: Name) -> Int { sides(@walls, bubble) }

// More sides come first, and then the earlier letter.
pub spec fn Foam.outranks(self, a: Name, b: Name) -> Bool {
  @sides_of(a) > @sides_of(b) or (@sides_of(a) == @sides_of(b) and a < b)
}

pub fn Foam.touch(self, a: Name, b: Name) -> Bool { @walls.any(wall => wall.parts(a, b)) }

pub fn Foam.neighbors_of(self, bubble: Name) -> List<Name> {
  @bubbles().filter(other => @touch(bubble, other))
}

pub fn Foam.is_floating(self, bubble: Name) -> Bool {
  claim result == not adjoin(@walls, bubble, none)

  not @walls.any(wall => wall.left == bubble and not wall.is_film())
}

// Each bubble that floats now was floating before.
pub spec fn floats_no_more_than(now: Foam, before: Foam) -> Bool {
  every bubble: Name {
    if now.air.has(bubble) and now.is_floating(bubble) {
      before.air.has(bubble) and before.is_floating(bubble)
    }
  }
}

// Two bubbles that share several films have others between them, which joining would cut adrift.
pub fn Foam.can_join(self, a: Name, b: Name) -> Bool {
  a != b and @air.has(a) and @air.has(b) and films_between(@walls, a, b) == 1
}

// Makes two bubbles into one, which has the air of both and the name of the first.
pub fn Foam.join(edit self, kept: Name, lost: Name) {
  proved require @can_join(kept, lost)
  claim never panics
  claim terminates
  claim @total_air == old @total_air
  claim @air.get(kept) == old @air_in(kept) + old @air_in(lost) and not @air.has(lost)
  claim every other: Name {
    if other != kept and other != lost { @air.get(other) == (old @air).get(other) }
  }

  claim @air.size == old @air.size - 1

  // The lost bubble bounds no wall, and its neighbors go to the kept one. Nothing else meets or
  // parts.
  claim @sides_of(lost) == 0
  claim every a: Region {
    every b: Region {
      adjoin(@walls, a, b) == adjoin_once_joined(old @walls, kept, lost, a, b)
    }
  }

  claim floats_no_more_than(self, old self)

  // The joined bubble has the sides of both, less four. The last bubble has just the wire.
  claim @sides_of(kept)
    == if @air.size == 1 { 1 } else { old @sides_of(kept) + old @sides_of(lost) - 4 }

  // Any other bubble loses a side for each end of the film that's one of its corners.
  claim every film in old @walls {
    every other: Name {
      if film.parts(kept, lost) and other != kept and other != lost {
        @sides_of(other) == sides(old @walls, other) - ends_on(old @walls, film, other)
      }
    }
  }

  @air[kept] = @air_in(kept) + @air_in(lost)
  _ = @air.swap_remove(lost)
  @walls = without_film(@walls, kept, lost)

  // If that was the last film, there's no other bubble to lose a side.
  prove has_a_wall(@walls, kept) and not has_a_wall(@walls, lost)
  prove every other: Name {
    if @air.size == 1 and other != kept and other != lost {
      not @air.has(other) and not has_a_wall(old @walls, other)
    }
  }
}

pub fn Foam.pass_puff(edit self, from: Name, to: Name) {
  require from != to and @air_in(from) > 0 and @air.has(to)
  claim @total_air == old @total_air and @walls == old @walls and @air.size == old @air.size
  claim @air_in(from) == old @air_in(from) - 1 and @air_in(to) == old @air_in(to) + 1
  claim every other: Name {
    if other != from and other != to { @air.get(other) == (old @air).get(other) }
  }

  (giver_air, taker_air) = (@air_in(from), @air_in(to))
  @air[from] = giver_air - 1
  @air[to] = taker_air + 1
}
