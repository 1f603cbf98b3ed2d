import test_tabs { role }
import ./player { bubbles, message, open_game, tally }

with test_tabs

test "the arrows aim, Enter pops, and Z takes it back" {
  tab = open_game()
  tab.focus("How to play")
  for _ in 0..5 { tab.press("down") }
  expect message(tab).starts_with("D and E would join")
  tab.press("enter")
  expect bubbles(tab).has("D: 12 puffs, 4 sides, on the wire")
  tab.press("z")
  tab.press("z")
  expect bubbles(tab).size == 6 and tally(tab)[0] == "Pops 0"
}

test "Enter pops nothing once Escape has dropped the aim" {
  tab = open_game()
  tab.press("left")
  tab.press("escape")
  tab.press("enter")
  expect tally(tab)[0] == "Pops 0"
}

test "the keys leave the game alone while the rules are open" {
  tab = open_game()
  tab.press("up")
  tab.press("space")
  tab.click("How to play")
  expect tab.has_text(role(:dialog), "Emptied bubbles vanish.")
  tab.press("r")
  tab.press("escape")
  expect tally(tab)[0] == "Pops 1"
  tab.press("r")
  expect tally(tab)[0] == "Pops 0"
}
