// What the bubbles' labels say: the foam as it is, or as a pop and its first round would leave it.
import ./foam { Foam }
import ./leaks { Leak, gain_of, next_leaks }
import ./turn { Pop, after, can_pop, leaks_later, rehearse }
import ./walls { Name }
import ./words

pub data Forecast { foam: Foam, pop: Pop? = none, leaks: List<Leak> = [], chain: Chain? = none }

// All that's told of a turn in which puffs would still leak after the first round.
pub data Chain { more_vanishing: Int }

// A bubble that's about to be joined to another has no air of its own to show.
pub data Label { name: Name, air: Int?, gain: Int, caption: Text, sides: Int, is_floating: Bool }

pub fn Forecast.new(take foam: Foam, choice: Pop?) -> Forecast {
  // Its figures are those of the join and the first round that the turn would have.
  claim if choice is some(pop) and can_pop(old foam, pop) {
    result.pop == pop
      and identical(some(result.foam), after(old foam, :popped(pop)))
      and result.leaks == next_leaks(result.foam)
  } else {
    result.pop is none and identical(result.foam, old foam) and result.leaks.is_empty()
  }

  // It has a chain just when a puff would leak later. The bubbles that it names would all vanish,
  // and it counts just the others that would.
  claim if choice is some(pop) and can_pop(old foam, pop) {
    (end, events) = rehearse(old foam, pop)
    (result.chain is not none) == leaks_later(events)
      and result.emptied().all(name => not end.air.has(name))
      and result.emptied().size + (result.chain?.more_vanishing else 0)
        == result.foam.bubbles().count(name => not end.air.has(name))
  }

  pop = choice else return Forecast { foam }
  if not can_pop(foam, pop) { return Forecast { foam } }

  (end, events) = rehearse(foam, pop)
  foam.join(pop.kept, pop.lost)
  first_round = next_leaks(foam)
  prove every name in foam.bubbles() {
    if empties(first_round, foam, name) or not leaks_later(events) {
      end.air.has(name) != empties(first_round, foam, name)
    }
  }

  more_vanishing =
    foam.bubbles().count(name => not empties(first_round, foam, name) and not end.air.has(name))
  chain: Chain? = if leaks_later(events) { Chain { more_vanishing } } else { none }
  Forecast { foam, pop, leaks: first_round, chain }
}

fn empties(round: [Leak], foam: Foam, bubble: Name) -> Bool {
  foam.air_in(bubble) + gain_of(round, bubble) == 0
}

fn Forecast.emptied(self) -> List<Name> {
  @foam.bubbles().filter(name => empties(@leaks, @foam, name))
}

pub fn Forecast.label_for(self, name: Name) -> Label {
  claim result.name == name
  claim if @pop?.lost == name {
    result.air is none
  } else {
    result.air == @foam.air_in(name)
      and result.sides == @foam.sides_of(name)
      and result.gain == gain_of(@leaks, name)
  }

  // `sides` only picks the color. The count that the player reads is in the caption.
  claim if @pop?.lost != name and @foam.air_in(name) + gain_of(@leaks, name) != 0 {
    result.caption == words.sides(@foam.sides_of(name))
  }

  if @pop is some(pop) and name == pop.lost {
    return Label { ..@own_label(pop.kept), name, air: none, gain: 0, caption: "joins {pop.kept}" }
  }

  @own_label(name)
}

fn Forecast.own_label(self, name: Name) -> Label {
  (air, gain, sides) = (@foam.air_in(name), gain_of(@leaks, name), @foam.sides_of(name))
  caption: Text = if air + gain == 0 { "vanishes" } else { words.sides(sides) }
  Label { name, air, gain, caption, sides, is_floating: @foam.is_floating(name) }
}

pub fn Forecast.in_words(self) -> Text {
  pop = @pop else return "This film can't be popped, since that would cut other bubbles adrift."
  first_round = words.about_pop(@foam, pop, @emptied())
  chain = @chain else return first_round
  "{first_round} {words.about_chain(chain.more_vanishing)}"
}
