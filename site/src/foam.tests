import ./plan { foam_of }
import ./samples { census, flower, trefoil }

test "a plan gives each bubble its air, its sides and its neighbors" {
  foam = foam_of(flower)
  expect census(foam) == "A9/5 B6/4 C6/4 D6/4 E6/4 F6/4"
  expect foam.total_air == 39
  expect foam.neighbors_of('B') == ['A', 'C', 'F']
  expect foam.bubbles().filter(name => foam.is_floating(name)) == ['A']
}

test "joining two petals takes a side from the bubble at the film's end" {
  var foam = foam_of(flower)
  foam.join('B', 'C')
  expect census(foam) == "A9/4 B12/4 D6/4 E6/4 F6/4"
}

test "a floating bubble that's joined to a petal touches the wire" {
  var foam = foam_of(flower)
  foam.join('A', 'B')
  expect census(foam) == "A15/5 C6/3 D6/4 E6/4 F6/3"
  expect not foam.is_floating('A')
}

test "bubbles can't be joined if they don't touch, or if they hold another between them" {
  expect not foam_of(flower).can_join('B', 'D')

  var foam = foam_of(trefoil)
  foam.join('B', 'C')
  expect census(foam) == "A5/2 B13/4 D8/4"
  expect foam.touch('B', 'D') and not foam.can_join('B', 'D')
}

test "the last bubble has the wire as its only side" {
  var foam = foam_of(trefoil)
  for name in ['B', 'C', 'D'] { foam.join('A', name) }
  expect census(foam) == "A26/1"
}
