import test_tabs { css }
import ./player { bubbles, message, open_game, pop, tally }

with test_tabs

test "meeting the goal in par earns three stars, and ends the game" {
  set_time_limit(120s)
  tab = open_game()
  expect tab.texts(css(".goal strong")) == ["Leave just 1 floating bubble, with 4 sides"]
  expect tab.texts(css(".goal li:not(.met) small")) == ["Now: 1 floating, with 5 sides"]
  expect tally(tab) == ["Pops 0", "Par 1", "Total air 41"]

  pop(tab, "BC")
  expect tab.texts(css(".goal .met small")) == ["Now: 1 floating, with 4 sides"]
  expect message(tab) == "Solved in 1 pop. It can't be done in fewer."
  expect tab.name_of(css(".message .stars")) == "3 of 3 stars"

  pop(tab, "DE")
  expect bubbles(tab).size == 5
  expect tally(tab) == ["Pops 1", "Par 1", "Total air 41"]
}

test "the page says when a game is lost, and Undo gives another chance" {
  set_time_limit(120s)
  tab = open_game()
  pop(tab, "AB")
  expect message(tab).starts_with("Too few bubbles are floating")
  expect tab.texts(css(".goal small")) == ["Now: no floating bubbles"]
  tab.click("Undo")
  pop(tab, "DE")
  expect message(tab).starts_with("Solved in 1 pop.")
}

test "a goal's second demand is shown with its own figure" {
  tab = open_game("/?puzzle=7")
  expect tab.texts(css(".goal strong"))[1] == "It must hold 12 puffs"
  expect tab.texts(css(".goal li:not(.met) small")) == ["Now: 2 floating", "Now: 20 puffs afloat"]
  tab.visit("/?puzzle=15")
  expect tab.texts(css(".goal strong"))[1] == "Leave 4 bubbles on the wire"
  expect tab.texts(css(".goal li:not(.met) small")) == ["Now: 7 floating", "Now: 6 on the wire"]
}
