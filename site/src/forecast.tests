import random
import ./model { Model }
import ./plan { foam_of }
import ./puzzles
import ./samples { flower, honeycomb, trefoil }
import ./turn { play, possible_pops }

fn read_out(forecast: Forecast, names: Str) -> List<Text> {
  names.bytes.map(letter => {
    label = forecast.label_for(Char(letter))
    "{label.name} {label.air else 0} {label.gain} {label.caption}"
  })
}

test "with no pop in view, the labels show the foam as it is" {
  expect read_out(Forecast(foam_of(flower), none), "AB") == ["A 9 0 5 sides", "B 6 0 4 sides"]
}

test "with a pop in view, they show the new sides and the first round's leaks" {
  start = foam_of("A9:BCDEF B6:*CAF C2:*DAB D6:*EAC E6:*FAD F6:*BAE")
  forecast = Forecast(start, Pop { kept: 'A', lost: 'B' })
  expect read_out(forecast, "ABCDF")
    == ["A 15 4 5 sides", "B 0 0 joins A", "C 2 -2 vanishes", "D 6 0 4 sides", "F 6 -2 3 sides"]
  expect not forecast.label_for('A').is_floating
  expect forecast.in_words()
    == "A and B would join, with 15 puffs and 5 sides. C would vanish. "
      + "Then the rest would trade again."
}

test "a film that can't be popped foretells no change" {
  var lens = foam_of(trefoil)
  lens.join('B', 'C')
  forecast = Forecast(lens, Pop { kept: 'B', lost: 'D' })
  expect read_out(forecast, "ABD") == ["A 5 0 2 sides", "B 13 0 4 sides", "D 8 0 4 sides"]
}

fn start_of(number: Int) -> Foam { foam_of(puzzles.all[number - 1].plan) }

fn preview(foam: Foam, kept: Name, lost: Name) -> Text {
  Forecast(foam, Pop { kept, lost }).in_words()
}

test "a preview counts the bubbles that later rounds would empty, and labels only the first's" {
  var foam = start_of(6)
  pop = Pop { kept: 'G', lost: 'H' }
  forecast = Forecast(foam, pop)
  expect forecast.in_words()
    == "G and H would join, with 13 puffs and 6 sides. D would vanish. "
      + "Then the rest would trade again, and 3 more would vanish."
  expect foam.bubbles().filter(name => forecast.label_for(name).caption == "vanishes") == ['D']

  _ = play(edit foam, pop)
  expect puzzles.all[5].goal.is_met_by(foam)
  expect foam.bubbles().map(name => "{name}{foam.air_in(name)}") == ["A13", "E1", "G27", "I2", "J8"]
}

test "the count leaves out all the bubbles that are named" {
  var foam = start_of(3)
  _ = play(edit foam, Pop { kept: 'B', lost: 'C' })
  expect preview(foam, 'B', 'D')
    == "B and D would join, with 25 puffs and 6 sides. "
      + "A and H would vanish. Then the rest would trade again, and 1 more would vanish."
}

test "a preview tells of a later round that would empty nothing" {
  expect preview(start_of(2), 'A', 'C')
    == "A and C would join, with 13 puffs and 6 sides. "
      + "B would vanish. Then the rest would trade again."
}

test "a preview adds nothing if no puff would leak after the first round" {
  expect preview(start_of(2), 'A', 'E')
    == "A and E would join, with 11 puffs and 5 sides. B would vanish."
  expect preview(start_of(1), 'A', 'B') == "A and B would join, with 15 puffs and 5 sides."
}

test "every preview in a game tells as much of a chain as the model then has" (seed: u32) {
  var rng = random.new(seed), cells = plan.read(honeycomb)
  most = 1 + rng.below(16)
  for edit cell in cells { cell.air = 1 + rng.below(most) }
  var foam = plan.build(cells), expected = Model(cells)

  while rng.choice(possible_pops(foam)) is some(pop) {
    said = preview(foam, pop.kept, pop.lost)
    (first_part, chain) = said.cut_text(" Then the rest would trade again")
    named = (first_part.cut('.').1 else "").bytes.filter(it => it is 'A'..='Z').map(it => Char(it))

    rounds = expected.pop(pop.kept, pop.lost)
    more = rounds[1..].sum(round => round.emptied.size)
    expect named == rounds[0].emptied
    expect (chain is not none) == rounds[1..].any(round => round.leaked > 0)
    expect (chain else ".") == if more == 0 { "." } else { ", and {more} more would vanish." }

    once_joined = foam.air.size - 1
    _ = play(edit foam, pop)
    expect named.size + more == once_joined - foam.air.size
  }
}
