// A turn is one pop and all that follows from it. The bubbles trade air once after the pop, and
// once more whenever that makes some of them vanish.
import ./flatness { has_an_heir }
import ./foam { Foam }
import ./leaks { Leak, trade }
import ./mesh { has_a_wall }
import ./walls { Name, Wall, films_between }

// The film between two bubbles. The joined bubble keeps the earlier letter.
pub data Pop { kept: Name, lost: Name }

pub type Event = popped(Pop) | traded(List<Leak>) | vanished(bubble: Name, heir: Name)

pub fn pop_of(wall: Wall) -> Pop? {
  right = try wall.right
  Pop { kept: min(wall.left, right), lost: max(wall.left, right) }
}

pub fn can_pop(foam: Foam, pop: Pop) -> Bool { foam.can_join(pop.kept, pop.lost) }

pub fn possible_pops(foam: Foam) -> List<Pop> {
  foam.walls.filter_map(pop_of).filter(pop => can_pop(foam, pop))
}

// Plays a turn, and returns what happened in it.
pub fn play(edit foam: Foam, pop: Pop) -> List<Event> {
  require can_pop(foam, pop)

  // No air is made or lost, no empty bubble is left behind, and a chain can't go on for ever.
  claim foam.air.values().sum() == (old foam).air.values().sum()
  claim every _, puffs in foam.air { puffs > 0 }
  claim foam.air.size < old foam.air.size
  claim terminates
  claim never panics

  foam.join(pop.kept, pop.lost)
  var events: List<Event> = [:popped(pop)]
  loop {
    decreases foam.air.size

    events.push(:traded(trade(edit foam)))
    if first_empty(foam) is none { return events }
    spec before = foam.air.size
    while first_empty(foam) is some(bubble) {
      invariant foam.air.size < before
        or (foam.air.size == before and first_empty(foam) is not none)
      decreases foam.air.size

      heir = heir_of(foam, bubble)
      foam.join(heir, bubble)
      events.push(:vanished(bubble, heir))
    }
  }
}

fn first_empty(foam: Foam) -> Name? {
  claim if result is some(bubble) { foam.air.get(bubble) == 0 }
  claim if result is none {
    every _, puffs in foam.air { puffs > 0 }
  }

  var first: Name? = none
  for bubble, puffs in foam.air {
    if puffs == 0 { first = min(bubble, first else bubble) }
  }

  first
}

// An emptied bubble's place goes to its neighbor with the most sides, or the earliest of those.
// Walls in a plane can't cross, so at least one neighbor shares just one film with it.
fn heir_of(foam: Foam, bubble: Name) -> Name {
  proved require foam.air.has(bubble) and foam.air.size > 1
  claim never panics
  claim foam.can_join(result, bubble)
  claim every other: Name {
    if foam.can_join(other, bubble) and other != result { foam.outranks(result, other) }
  }

  proof has_an_heir(foam.walls, foam.air, bubble)
  neighbors = foam.bubbles().filter(other => foam.can_join(other, bubble))
  prove every other: Name {
    if films_between(foam.walls, other, bubble) == 1 { neighbors.has(other) }
  } by {
    prove has_a_wall(foam.walls, other)
    prove foam.can_join(other, bubble) and foam.bubbles().has(other)
  }

  neighbors.min_by(other => (-foam.sides_of(other), other)) else panic("a bubble has no heir")
}
