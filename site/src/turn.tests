import random
import ./goal { floating_bubbles }
import ./model { Model }
import ./plan { foam_of, wire }
import ./samples { census, flower, honeycomb }

test "a pop that empties nothing is followed by one round" {
  var foam = foam_of(flower)
  events = play(edit foam, Pop { kept: 'A', lost: 'B' })
  expect events is [:popped(_), :traded(_)]
  expect census(foam) == "A19/5 C4/3 D6/4 E6/4 F4/3"
}

test "an emptied bubble vanishes, and that sets off another round" {
  var foam = foam_of("A9:BCDEF B6:*CAF C2:*DAB D6:*EAC E6:*FAD F6:*BAE")
  events = play(edit foam, Pop { kept: 'A', lost: 'B' })
  expect events is [:popped(_), :traded(_), :vanished('C', 'A'), :traded(_)]
  expect census(foam) == "A21/4 D4/3 E8/4 F2/3"
}

test "whole games go as they do in the model" (seed: u32) {
  var rng = random.new(seed), cells = plan.read(honeycomb)
  most = 1 + rng.below(16)
  for edit cell in cells { cell.air = 1 + rng.below(most) }
  var foam = plan.build(cells), expected = Model(cells)

  while rng.choice(possible_pops(foam)) is some(pop) {
    afloat = floating_bubbles(foam).size
    _ = play(edit foam, pop)
    expect floating_bubbles(foam).size <= afloat

    expected.pop(pop.kept, pop.lost)
    expect foam.air == expected.air
    for name in expected.names() {
      ring = expected.ring(name)
      expect foam.sides_of(name) == ring.size
      expect foam.is_floating(name) == not ring.has(wire)
      expect foam.neighbors_of(name) == expected.names().filter(other => ring.has(other))
      expect ring.all(
        other => other == wire or foam.can_join(name, other) == expected.can_join(name, other)
      )
    }
  }

  // There's always a film to pop until a single bubble fills the frame.
  expect foam.air.size == 1
}

test "an event from another foam can't be followed" {
  foam = foam_of("A9:BCDEF B1:*CAF C6:*DAB D6:*EAC E6:*FAD F6:*BAE")
  puff = Leak { from: 'B', to: 'A', film: 0 }
  expect after(foam, :traded([puff]))?.air_in('A') == 10
  expect after(foam, :traded([puff, puff])) is none
  expect after(foam, :traded([Leak { ..puff, to: 'G' }])) is none
  expect after(foam, :popped(Pop { kept: 'B', lost: 'D' })) is none
  expect after(foam, :vanished('B', 'D')) is none
}
