import test_tabs { BrowserTab, becomes_true, wait }
import ./player { begin_pop, color_at, message, middle_of_film, open_game, pop, settled }

with test_tabs

fn ask(tab: BrowserTab) -> Text {
  tab.click("Hint")
  expect becomes_true(10s, () => message(tab) != "Thinking…")
  message(tab)
}

test "following the hints solves the hardest puzzle in par" {
  set_time_limit(180s)
  tab = open_game("/?puzzle=15")
  tab.set_reduced_motion(true)
  for needed in reverse 1..=4 {
    advice = ask(tab)
    expect advice.contains("You're {needed} pop")
    rest = advice.strip_prefix("Pop the green film, between ") else panic("there's no hint")
    begin_pop(tab, "{rest[..1]}{rest[6..7]}")
    expect becomes_true(10s, () => not message(tab).contains("trading"))
  }

  expect message(tab) == "Solved in 4 pops. It can't be done in fewer."
}

test "the film that a hint names is painted green" {
  set_time_limit(120s)
  tab = open_game("/?puzzle=6")
  wait(2s)
  expect ask(tab) == "Pop the green film, between G and H. You're 1 pop away."
  wait(200ms)
  color = color_at(tab, middle_of_film(settled(6), 'G', 'H'))
  expect color.g > color.r + 50
}

test "a dead end gets no false hope, and a hint doesn't outlive its position" {
  set_time_limit(120s)
  tab = open_game("/?puzzle=2")
  tab.set_reduced_motion(true)
  tab.press("h")
  pop(tab, "AC", lasting: 4s)
  expect message(tab).starts_with("C joined A")
  expect ask(tab).starts_with("There's no way to the goal from here")
  tab.click("Undo")
  expect message(tab).starts_with("After a pop")
}

test "a hint that's still being worked out is dropped by Undo" {
  set_time_limit(120s)
  tab = open_game("/?puzzle=15")
  tab.set_reduced_motion(true)
  pop(tab, "HI")
  tab.click("Hint")
  expect message(tab) == "Thinking…"
  tab.click("Undo")
  always(() => message(tab).starts_with("Leave five bubbles"), () => wait(6s))
}
