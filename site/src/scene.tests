import test_tabs { wait }
import ./player { begin_pop, bubbles, message, open_game, tally }

with test_tabs

test "a chain of vanishings is acted out in order, and the total air never wavers" {
  set_time_limit(120s)
  tab = open_game("/?puzzle=6")
  tab.set_reduced_motion(each(false, true))
  begin_pop(tab, "GH")
  expect message(tab) == "The bubbles are trading air…"
  expect bubbles(tab).has("D: 2 puffs, 4 sides, on the wire")
  wait(1200ms)
  expect bubbles(tab).has("D: 0 puffs, 4 sides, on the wire")

  always(() => tally(tab)[2] == "Total air 51", () => wait(9s))
  expect bubbles(tab).size == 5
  expect message(tab).starts_with("Solved in 1 pop.")
}

test "the page reports what a turn did" {
  set_time_limit(120s)
  tab = open_game("/?puzzle=2")
  begin_pop(tab, "AC")
  wait(4s)

  // Ten of the eleven films leak, and once B has gone, seven of the eight.
  expect message(tab) == "C joined A, and 17 puffs leaked. B vanished."
}
