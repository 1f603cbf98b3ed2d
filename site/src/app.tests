import test_tabs { css, wait }
import ./player {
  begin_pop, bubbles, click_at, message, middle_of_film, open_game, pop, settled, tap_at,
}
import ./point { Point }

with test_tabs

test "a click on a film pops it, and the bubbles then trade air" {
  set_time_limit(120s)
  tab = open_game()
  wait(2s)
  click_at(tab, middle_of_film(settled(1), 'A', 'B'))
  wait(2s)
  expect bubbles(tab) == [
    "A: 19 puffs, 5 sides, on the wire",
    "C: 6 puffs, 3 sides, on the wire",
    "D: 5 puffs, 4 sides, on the wire",
    "E: 7 puffs, 4 sides, on the wire",
    "F: 4 puffs, 3 sides, on the wire",
  ]
}

test "a click inside a bubble or on the wire pops nothing" {
  set_time_limit(120s)
  tab = open_game()
  wait(2s)
  click_at(tab, Point {})
  click_at(tab, Point { y: -1.0 })
  expect bubbles(tab).size == 6 and tab.is_disabled("Undo")
}

test "no film can be popped while a turn plays out" {
  set_time_limit(120s)
  tab = open_game()
  begin_pop(tab, "AB")
  pop(tab, "DE")
  expect bubbles(tab).size == 5
}

test "Undo takes back one pop at a time, even in the middle of a turn" {
  set_time_limit(120s)
  tab = open_game()
  at_start = bubbles(tab)
  pop(tab, "AB")
  after_one = bubbles(tab)
  begin_pop(tab, "DE")
  tab.click("Undo")
  wait(2s)
  expect bubbles(tab) == after_one
  tab.click("Undo")
  expect bubbles(tab) == at_start and tab.is_disabled("Undo")
}

test "Restart brings back the first foam, even in the middle of a turn" {
  set_time_limit(120s)
  tab = open_game()
  at_start = bubbles(tab)
  pop(tab, "AB")
  begin_pop(tab, "DE")
  tab.click("Restart")
  wait(2s)
  expect bubbles(tab) == at_start and tab.is_disabled("Undo")
}

test "the page fits a phone, and the foam stays put while a finger aims" {
  set_time_limit(120s)
  tab = open_game("/?puzzle=15")
  tab.resize(360, 740)
  wait(2s)
  before = tab.bounding_box(css("canvas"))
  expect not tab.overflows_horizontally(css("html"))
  expect before.width > 320.0 and before.y + before.height < 740.0

  tap_at(tab, middle_of_film(settled(15), 'A', 'B'))
  expect message(tab).starts_with("A and B would join")
  expect tab.bounding_box(css("canvas")) == before

  tab.click("How to play")
  expect not tab.overflows_horizontally(css("dialog ol"))
}

test "nothing that a restless player does makes the page panic" {
  set_time_limit(300s)
  open_game("/?puzzle=6").run_random_steps(40)
}

test "a film that holds other bubbles in place isn't offered" {
  set_time_limit(120s)
  tab = open_game("/?puzzle=9")
  pop(tab, "BC")
  begin_pop(tab, "BD")

  // A now lies between B and E, which meet at both of its ends.
  expect bubbles(tab)[0].ends_with("2 sides, floating")
  expect tab.count(css("#films button", text: "Pop the film between B and E")) == 0
  expect tab.count(css("#films button", text: "Pop the film between A and E")) == 1
}
