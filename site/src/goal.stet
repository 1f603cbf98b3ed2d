// The arrangement that a puzzle asks for.
import ./foam { Foam }
import ./walls { Name }

pub data Goal {
  // The side counts of all the floating bubbles, from fewest to most.
  floating: List<Int>,
  // How many puffs they hold between them, if that matters.
  air: Int? = none,
  // How many bubbles touch the wire, if that matters.
  on_wire: Int? = none,
}

pub fn floating_bubbles(foam: Foam) -> List<Name> {
  foam.bubbles().filter(bubble => foam.is_floating(bubble))
}

pub fn floating_sides(foam: Foam) -> List<Int> {
  floating_bubbles(foam).map(bubble => foam.sides_of(bubble)).sorted()
}

pub fn floating_air(foam: Foam) -> Int { floating_bubbles(foam).sum(bubble => foam.air_in(bubble)) }

pub fn count_on_wire(foam: Foam) -> Int { foam.air.size - floating_bubbles(foam).size }

pub fn Goal.is_met_by(self, foam: Foam) -> Bool {
  floating_sides(foam) == @floating
    and (@air is none or @air == floating_air(foam))
    and (@on_wire is none or @on_wire == count_on_wire(foam))
}

// A bubble never leaves the wire, so once too few are floating there's no way on.
pub fn Goal.is_lost_in(self, foam: Foam) -> Bool { floating_bubbles(foam).size < @floating.size }
