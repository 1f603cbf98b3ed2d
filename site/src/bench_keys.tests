import test_tabs { BrowserTab, css }
import ./maker { notice, open_workshop }
import ./player { bubbles }

with test_tabs

fn aim_until(tab: BrowserTab, wanted: Str) {
  for _ in 0..16 {
    if tab.texts(css("#aim")) == [wanted] { return }
    tab.press("n")
  }

  panic("N never came to it")
}

test "the keys choose a bubble and set its air" {
  set_time_limit(120s)
  tab = open_workshop(1)
  for key in ["up", "m", "m", "l"] { tab.press(key) }
  expect bubbles(tab)[1].starts_with("B: 7 puffs")
  aim_until(tab, "E is chosen")
  tab.press("enter")
  expect tab.is_focused("Puffs") and tab.value("Puffs") == "7"
}

test "the keys split a bubble, remove a film and undo" {
  set_time_limit(120s)
  tab = open_workshop(1)
  tab.press("s")
  for wanted in ["Split from the wire of D", "Split to the film between C and D"] {
    aim_until(tab, wanted)
    tab.press("enter")
  }

  expect bubbles(tab)[6] == "G: 2 puffs, 5 sides, on the wire"
  tab.press("r")
  aim_until(tab, "Remove the film between B and C")
  tab.press("space")
  expect bubbles(tab)[1].starts_with("B: 14 puffs")

  // The aim went with its film.
  tab.press("enter")
  for _ in 0..2 { tab.press("z") }
  expect bubbles(tab).size == 6 and tab.is_disabled("Undo")
}

test "the tabs and the fields keep their own keys" {
  set_time_limit(120s)
  tab = open_workshop(1)
  tab.press_in("Air", "right")
  expect tab.is_focused("Split") and tab.has_text(css(".tip"), "Choose two sides")
  for key in ["m", "z", "left"] { tab.press_in("Title", key) }
  expect tab.is_focused("Title") and tab.has_text(css(".tip"), "Choose two sides")
  expect notice(tab).starts_with("Goal:") and bubbles(tab)[0].starts_with("A: 9 puffs")
}
