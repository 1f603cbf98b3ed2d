// What the bubbles' labels say: the foam as it is, or as a pop and its first round would leave it.
import ./foam { Foam }
import ./leaks { Leak, gain_of, next_leaks }
import ./turn { Pop, after, can_pop }
import ./walls { Name }
import ./words

pub data Forecast { foam: Foam, pop: Pop? = none, leaks: List<Leak> = [] }

// A bubble that's about to be joined to another has no air of its own to show.
pub data Label { name: Name, air: Int?, gain: Int, caption: Text, sides: Int, is_floating: Bool }

pub fn Forecast.new(take foam: Foam, choice: Pop?) -> Forecast {
  // It foretells just the join and the first round that the turn would have.
  claim if choice is some(pop) and can_pop(old foam, pop) {
    result.pop == pop
      and identical(some(result.foam), after(old foam, :popped(pop)))
      and result.leaks == next_leaks(result.foam)
  } else {
    result.pop is none and identical(result.foam, old foam) and result.leaks.is_empty()
  }

  pop = choice else return Forecast { foam }
  if not can_pop(foam, pop) { return Forecast { foam } }

  foam.join(pop.kept, pop.lost)
  first_round = next_leaks(foam)
  Forecast { foam, pop, leaks: first_round }
}

pub fn Forecast.label_for(self, name: Name) -> Label {
  claim result.name == name
  claim if @pop?.lost == name {
    result.air is none
  } else {
    result.air == @foam.air_in(name)
      and result.sides == @foam.sides_of(name)
      and result.gain == gain_of(@leaks, name)
  }

  // `sides` only picks the color. The count that the player reads is in the caption.
  claim if @pop?.lost != name and @foam.air_in(name) + gain_of(@leaks, name) != 0 {
    result.caption == words.sides(@foam.sides_of(name))
  }

  if @pop is some(pop) and name == pop.lost {
    return Label { ..@own_label(pop.kept), name, air: none, gain: 0, caption: "joins {pop.kept}" }
  }

  @own_label(name)
}

fn Forecast.own_label(self, name: Name) -> Label {
  (air, gain, sides) = (@foam.air_in(name), gain_of(@leaks, name), @foam.sides_of(name))
  caption: Text = if air + gain == 0 { "vanishes" } else { words.sides(sides) }
  Label { name, air, gain, caption, sides, is_floating: @foam.is_floating(name) }
}

pub fn Forecast.in_words(self) -> Text {
  pop = @pop else return "This film can't be popped, since that would cut other bubbles adrift."
  emptied = @foam.bubbles().filter(name => @foam.air_in(name) + gain_of(@leaks, name) == 0)
  words.about_pop(@foam, pop, emptied)
}
