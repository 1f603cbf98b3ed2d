import ./plan { foam_of }
import ./samples { census, flower }

test "each petal gives one puff to the middle, and none to its equals" {
  var foam = foam_of(flower)
  expect trade(edit foam).size == 5
  expect census(foam) == "A14/5 B5/4 C5/4 D5/4 E5/4 F5/4"
}

test "bubbles with the same number of sides trade nothing, whatever they hold" {
  expect next_leaks(foam_of("A1:BCDE B9:*CAE C2:*DAB D30:*EAC E4:*BAD")).is_empty()
}

test "a full bubble leaks into a nearly empty one, if that has more sides" {
  var foam = foam_of("A1:BCDEF B90:*CAF C1:*DAB D2:*EAC E6:*FAD F6:*BAE")
  _ = trade(edit foam)
  expect census(foam) == "A6/5 B89/4 C0/4 D1/4 E5/4 F5/4"
}

test "a last puff goes to the neighbor with the most sides" {
  var foam = foam_of("A9:BCDEF B6:*CAF C6:*DAB D6:*EAC E1:*FAD F6:*BAE")
  foam.join('F', 'A')
  expect census(foam) == "B6/3 C6/4 D6/4 E1/3 F15/5"
  expect next_leaks(foam).filter(leak => leak.from == 'E').map(leak => leak.to) == ['F']
}

test "between equals, a last puff goes to the earlier letter" {
  var foam = foam_of("A1:BCD B6:*CAD C7:*DAB D8:*BAC")
  foam.join('C', 'D')
  _ = trade(edit foam)
  expect census(foam) == "A0/2 B7/4 C15/4"
}
