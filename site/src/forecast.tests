import ./plan { foam_of }
import ./samples { flower, trefoil }

fn read_out(forecast: Forecast, names: Str) -> List<Text> {
  names.bytes.map(letter => {
    label = forecast.label_for(Char(letter))
    "{label.name} {label.air else 0} {label.gain} {label.caption}"
  })
}

test "with no pop in view, the labels show the foam as it is" {
  expect read_out(Forecast(foam_of(flower), none), "AB") == ["A 9 0 5 sides", "B 6 0 4 sides"]
}

test "with a pop in view, they show the new sides and the first round's leaks" {
  start = foam_of("A9:BCDEF B6:*CAF C2:*DAB D6:*EAC E6:*FAD F6:*BAE")
  forecast = Forecast(start, Pop { kept: 'A', lost: 'B' })
  expect read_out(forecast, "ABCDF")
    == ["A 15 4 5 sides", "B 0 0 joins A", "C 2 -2 vanishes", "D 6 0 4 sides", "F 6 -2 3 sides"]
  expect not forecast.label_for('A').is_floating
  expect forecast.in_words() == "A and B would join, with 15 puffs and 5 sides. C would vanish."
}

test "a film that can't be popped foretells no change" {
  var lens = foam_of(trefoil)
  lens.join('B', 'C')
  forecast = Forecast(lens, Pop { kept: 'B', lost: 'D' })
  expect read_out(forecast, "ABD") == ["A 5 0 2 sides", "B 13 0 4 sides", "D 8 0 4 sides"]
}
