// A turn is one pop and all that follows from it. The bubbles trade air once after the pop, and
// once more whenever that makes some of them vanish.
import ./flatness { has_an_heir }
import ./foam { Foam, floats_no_more_than }
import ./leaks { Leak, can_pass, gain_of, next_leaks, pass_puffs, trade }
import ./mesh { has_a_wall }
import ./walls { Name, Wall, films_between }

// The film between two bubbles. The joined bubble keeps the earlier letter.
pub data Pop { kept: Name, lost: Name }

pub type Event = popped(Pop) | traded(List<Leak>) | vanished(bubble: Name, heir: Name)

pub fn pop_of(wall: Wall) -> Pop? {
  claim if result is some(pop) {
    wall.parts(pop.kept, pop.lost) and pop.kept <= pop.lost
  } else {
    not wall.is_film()
  }

  right = try wall.right
  Pop { kept: min(wall.left, right), lost: max(wall.left, right) }
}

pub fn can_pop(foam: Foam, pop: Pop) -> Bool { foam.can_join(pop.kept, pop.lost) }

pub fn possible_pops(foam: Foam) -> List<Pop> {
  // The search tries just these, so one that was left out could make a par or a hint wrong.
  claim every pop in result { pop.kept < pop.lost and foam.can_join(pop.kept, pop.lost) }
  claim every wall in foam.walls {
    if pop_of(wall) is some(pop) and foam.can_join(pop.kept, pop.lost) { result.has(pop) }
  }

  foam.walls.filter_map(pop_of).filter(pop => can_pop(foam, pop))
}

// What an event makes of a foam, or none if it couldn't happen to that one.
pub fn after(take foam: Foam, event: Event) -> Foam? {
  match event {
    :popped(pop) if can_pop(foam, pop) => foam.join(pop.kept, pop.lost)
    :traded(round) if can_pass(foam, round) => pass_puffs(edit foam, round)
    :vanished(bubble, heir) if foam.can_join(heir, bubble) => foam.join(heir, bubble)
    else => return none
  }

  foam
}

pub spec fn replayed(start: Foam, events: [Event]) -> Foam? {
  last = events.last() else return start
  earlier = replayed(start, events[..events.size - 1]) else return none
  after(earlier, last)
}

// The rules call for this event next. A round follows the pop. After that the emptied bubbles go,
// by letter, and there's another round once the last of them has.
spec fn is_due(foam: Foam, previous: Event, event: Event) -> Bool {
  opaque

  match event {
    :popped(_) => false
    :traded(round) => round == next_leaks(foam)
      and (previous is :popped(_) or (previous is :vanished(_, _) and first_empty(foam) is none))
    :vanished(bubble, heir) =>
      previous is not :popped(_) and first_empty(foam) == bubble and is_heir(foam, bubble, heir)
  }
}

spec fn is_by_the_rules(start: Foam, pop: Pop, events: [Event]) -> Bool {
  if events.size <= 1 { return events == [:popped(pop)] }
  earlier = events[..events.size - 1]
  foam = replayed(start, earlier) else return false
  is_by_the_rules(start, pop, earlier)
    and is_due(foam, earlier[earlier.size - 1], events[earlier.size])
}

// Plays a turn, and returns what happened in it.
pub fn play(edit foam: Foam, pop: Pop) -> List<Event> {
  require can_pop(foam, pop)

  // No air is made or lost, no empty bubble is left behind, and a chain can't go on for ever.
  claim foam.air.values().sum() == (old foam).air.values().sum()
  claim every _, puffs in foam.air { puffs > 0 }
  claim foam.air.size < old foam.air.size
  claim terminates
  claim never panics

  // No bubble leaves the wire.
  claim floats_no_more_than(foam, old foam)

  // The events tell the whole story, so whoever follows them ends up with this very foam.
  claim identical(some(foam), replayed(old foam, result))
  claim is_by_the_rules(old foam, pop, result) and result.last() is some(:traded(_))

  foam.join(pop.kept, pop.lost)
  prove identical(some(foam), after(old foam, :popped(pop)))
  var events: List<Event> = [:popped(pop)]
  loop {
    invariant identical(some(foam), replayed(old foam, events))
    invariant floats_no_more_than(foam, old foam)
    invariant is_by_the_rules(old foam, pop, events)
    invariant events.last() is some(:popped(_))
      or (events.last() is some(:vanished(_, _)) and first_empty(foam) is none)
    decreases foam.air.size

    spec untraded = foam
    round = trade(edit foam)

    prove is_due(untraded, events[events.size - 1], :traded(round))
    events.push(:traded(round))
    if first_empty(foam) is none { return events }
    spec before = foam.air.size
    while first_empty(foam) is some(bubble) {
      invariant identical(some(foam), replayed(old foam, events))
      invariant floats_no_more_than(foam, old foam)
      invariant is_by_the_rules(old foam, pop, events)
      invariant (foam.air.size < before and events.last() is some(:vanished(_, _)))
        or (foam.air.size == before
          and first_empty(foam) is not none
          and events.last() is some(:traded(_)))
      decreases foam.air.size

      spec unjoined = foam
      heir = heir_of(foam, bubble)
      foam.join(heir, bubble)
      prove identical(some(foam), after(unjoined, :vanished(bubble, heir)))
      prove is_due(unjoined, events[events.size - 1], :vanished(bubble, heir))
      events.push(:vanished(bubble, heir))
    }
  }
}

// Plays a turn on a copy of the foam, and returns how that ends up and what happened.
pub fn rehearse(start: Foam, pop: Pop) -> (Foam, List<Event>) {
  require can_pop(start, pop)
  claim every _, puffs in result.0.air { puffs > 0 }
  claim if after(start, :popped(pop)) is some(joined) {
    follows_first_round(joined, result.1, result.0)
  }

  var end = start
  events = play(edit end, pop)
  proof first_round_stands(start, pop, events)
  (end, events)
}

// A puff leaks after the first round, which is a turn's second event.
pub fn leaks_later(events: [Event]) -> Bool { events.size > 2 and events[2..].any(is_leaky) }

fn is_leaky(event: Event) -> Bool { event is :traded(round) and not round.is_empty() }

// A bubble that the first round empties never gets air again. If nothing leaks later, every bubble
// still has just what that round left it.
pub spec fn follows_first_round(joined: Foam, events: [Event], now: Foam) -> Bool {
  every bubble: Name {
    left = joined.air_in(bubble) + gain_of(next_leaks(joined), bubble)
    if left == 0 or not leaks_later(events) { now.air_in(bubble) == left }
  }
}

proof fn first_round_stands(start: Foam, pop: Pop, events: [Event]) {
  require is_by_the_rules(start, pop, events), events.size >= 2
  claim if after(start, :popped(pop)) is some(joined) and replayed(start, events) is some(now) {
    follows_first_round(joined, events, now)
  }

  (earlier, last) = (events[..events.size - 1], events[events.size - 1])
  foam = replayed(start, earlier) else return
  now = after(foam, last) else return
  prove is_due(foam, earlier[earlier.size - 1], last)
  if earlier.size == 1 { return }
  first_round_stands(start, pop, earlier)
  only_leaks_move_air(foam, earlier[earlier.size - 1], last, now)
}

proof fn only_leaks_move_air(foam: Foam, previous: Event, event: Event, now: Foam) {
  require previous is not :popped(_)
  require is_due(foam, previous, event), identical(some(now), after(foam, event))
  claim every bubble: Name {
    if foam.air_in(bubble) == 0 or not is_leaky(event) { now.air_in(bubble) == foam.air_in(bubble) }
  }

  // A later round comes only once the emptied bubbles have gone, so none of them can get a puff.
  :traded(round) = event else return
  prove every leak in round { foam.air_in(leak.to) > 0 }
}

fn first_empty(foam: Foam) -> Name? {
  claim if result is some(bubble) {
    foam.air.get(bubble) == 0 and every other, puffs in foam.air { puffs > 0 or bubble <= other }
  }

  claim if result is none {
    every _, puffs in foam.air { puffs > 0 }
  }

  var first: Name? = none
  for bubble, puffs in foam.air {
    if puffs == 0 { first = min(bubble, first else bubble) }
  }

  first
}

// An emptied bubble's place goes to its neighbor with the most sides, or the earliest of those.
spec fn is_heir(foam: Foam, bubble: Name, heir: Name) -> Bool {
  foam.can_join(heir, bubble) and every other: Name {
    if foam.can_join(other, bubble) and other != heir { foam.outranks(heir, other) }
  }
}

// Walls in a plane can't cross, so at least one neighbor shares just one film with it.
fn heir_of(foam: Foam, bubble: Name) -> Name {
  proved require foam.air.has(bubble) and foam.air.size > 1
  claim never panics
  claim is_heir(foam, bubble, result)

  proof has_an_heir(foam.walls, foam.air, bubble)
  neighbors = foam.bubbles().filter(other => foam.can_join(other, bubble))
  prove every other: Name {
    if films_between(foam.walls, other, bubble) == 1 { neighbors.has(other) }
  } by {
    prove has_a_wall(foam.walls, other)
    prove foam.can_join(other, bubble) and foam.bubbles().has(other)
  }

  neighbors.min_by(other => (-foam.sides_of(other), other)) else panic("a bubble has no heir")
}
