import ./plan { foam_of }
import ./samples { flower, honeycomb }

test "a goal has to account for every floating bubble" {
  expect Goal { floating: [5] }.is_met_by(foam_of(flower))
  expect not Goal { floating: [4] }.is_met_by(foam_of(flower))
  expect not Goal { floating: [6] }.is_met_by(foam_of(honeycomb))
  expect Goal { floating: [5, 5, 5, 5, 5, 5, 6] }.is_met_by(foam_of(honeycomb))
}

test "a goal may ask for an exact amount of air" {
  air = each(8, 9, 10)
  expect Goal { floating: [5], air }.is_met_by(foam_of(flower)) == (air == 9)
}

test "a goal may ask for an exact number of bubbles on the wire" {
  on_wire = each(4, 5, 6)
  expect Goal { floating: [5], on_wire }.is_met_by(foam_of(flower)) == (on_wire == 5)
}
