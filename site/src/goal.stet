// The arrangement that a puzzle asks for.
import ./foam { Foam, floats_no_more_than }
import ./walls { Name }

pub data Goal {
  // The side counts of all the floating bubbles, from fewest to most.
  floating: List<Int>,
  // How many puffs they hold between them, if that matters.
  air: Int? = none,
  // How many bubbles touch the wire, if that matters.
  on_wire: Int? = none,
}

pub fn floating_bubbles(foam: Foam) -> List<Name> {
  foam.bubbles().filter(bubble => foam.is_floating(bubble))
}

pub fn floating_sides(foam: Foam) -> List<Int> {
  floating_bubbles(foam).map(bubble => foam.sides_of(bubble)).sorted()
}

pub fn floating_air(foam: Foam) -> Int { floating_bubbles(foam).sum(bubble => foam.air_in(bubble)) }

pub fn count_on_wire(foam: Foam) -> Int { foam.air.size - floating_bubbles(foam).size }

pub fn Goal.is_met_by(self, foam: Foam) -> Bool {
  floating_sides(foam) == @floating
    and (@air is none or @air == floating_air(foam))
    and (@on_wire is none or @on_wire == count_on_wire(foam))
}

// A bubble never leaves the wire, so once too few are floating there's no way on.
pub fn Goal.is_lost_in(self, foam: Foam) -> Bool { floating_bubbles(foam).size < @floating.size }

// A player is never told that a game is lost when it's won, or when more turns could win it.
pub proof fn lost_is_for_good(goal: Goal, before: Foam, now: Foam) {
  require goal.is_lost_in(before), floats_no_more_than(now, before)
  claim goal.is_lost_in(now) and not goal.is_met_by(now)

  permutation_distinct(now.air.keys(), now.bubbles(), bubble => bubble)
  pigeonhole(floating_bubbles(now), bubble => bubble, floating_bubbles(before))
}
