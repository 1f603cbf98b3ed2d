import test_tabs { css, wait }
import ./edits { draft_from }
import ./maker {
  ask_for_sides, can_share, enter, make_your_own, notice, open_workshop, set_air, verdict,
  verdict_now,
}
import ./player {
  address_of, begin_pop, bubbles, click_at, message, open_still, open_still_game, pop, still_draft,
  tally,
}

with test_tabs

test "a draft begins as the puzzle's starting foam and goal, even in the middle of a turn" {
  set_time_limit(120s)
  tab = open_still_game(1)
  at_start = bubbles(tab)
  begin_pop(tab, "AB")
  make_your_own(tab)
  wait(3s)
  expect bubbles(tab) == at_start and tab.value("Title") == "My foam" and tab.is_disabled("Undo")
  expect verdict(tab) == "Par is 1. Of 10 first pops, 5 can reach it." and can_share(tab)
  expect notice(tab) == "Goal: 1 floating bubble, with 4 sides."

  tab.back()
  expect bubbles(tab) == at_start and tally(tab)[0] == "Pops 0"
}

test "each goal gets its verdict, and just one with a par can be played" {
  set_time_limit(120s)
  tab = open_workshop(1)
  ask_for_sides(tab, [5])
  expect verdict(tab) == "The goal is already met." and not can_share(tab)
  ask_for_sides(tab, [6])
  expect verdict(tab) == "There's no way to the goal in 3 pops or fewer." and not can_share(tab)
  ask_for_sides(tab, [2])
  expect verdict(tab) == "Par is 3. Of 10 first pops, 5 can reach it." and can_share(tab)

  tab.click("Play")
  for pair in ["BC", "BD", "BE"] { pop(tab, pair, lasting: 4s) }
  expect message(tab) == "Solved in 3 pops. It can't be done in fewer."
  expect tab.name_of(css(".message .stars")) == "3 of 3 stars"

  tab.back()
  expect verdict(tab).starts_with("Par is 3.") and bubbles(tab).size == 6
  tab.click("Undo")
  expect notice(tab) == "Goal: 1 floating bubble, with 6 sides."
}

test "a reload keeps the draft, and its link opens in a browser that has never seen it" {
  set_time_limit(120s)
  tab = open_workshop(6)
  expect verdict(tab) == "Par is 1. Of 20 first pops, 1 can reach it."
  set_air(tab, "D", "4")
  enter(tab, "Title", " Avalanche ")
  made = bubbles(tab)
  for _ in 0..2 {
    expect verdict(tab) == "Par is 2. Of 20 first pops, 18 can reach it."
    expect bubbles(tab) == made and tab.value("Title") == "Avalanche"
    tab.reload()
  }

  _ = verdict(tab)
  tab.click("Copy link")
  expect notice(tab) == "The link is copied."
  address = address_of(draft_from(6, [:set_air('D', 4), :set_title("Avalanche")]))
  expect tab.copied() is some(link) and link.starts_with("http") and link.ends_with(address)

  friend = open_still(address, browser: "friend")
  expect bubbles(friend) == made and tally(friend)[1] == "Par 2"
}

test "no verdict outlives its draft, and editing goes on while the page thinks" {
  set_time_limit(120s)
  tab = open_workshop(14)
  known = verdict(tab)
  expect known.starts_with("Par is 3.")
  tab.click("More air")
  for _ in 0..3 {
    expect verdict_now(tab) == "Thinking…" and not can_share(tab)
    wait(1s)
    tab.click("More air")
  }

  expect bubbles(tab)[0] == "A: 11 puffs, 4 sides, floating"
  for _ in 0..4 { tab.click("Undo") }
  always(() => verdict_now(tab) == "Thinking…" or verdict_now(tab) == known, () => wait(5s))
  expect verdict_now(tab) == known and tab.is_disabled("Undo")
}

test "what's typed is refused with its reason, and leaves nothing to undo" {
  set_time_limit(120s)
  tab = open_workshop(1)
  before = tab.address()
  for (typed, reason) in [
    ("0", "A would have 0 puffs, and a bubble holds 1 to 30."),
    ("31", "A would have 31 puffs, and a bubble holds 1 to 30."),
    ("2.5", "A bubble holds a whole number of puffs, from 1 to 30."),
    ("", "A bubble holds a whole number of puffs, from 1 to 30."),
  ] {
    set_air(tab, "A", typed)
    expect notice(tab) == reason and tab.value("Puffs") == "9"
  }

  for typed in ["", "  ", "x".repeat(25)] {
    enter(tab, "Title", typed)
    expect notice(tab) == "A title has 1 to 24 characters." and tab.value("Title") == "My foam"
  }

  tab.click("Goal")
  for typed in ["0", "391", "lots"] {
    enter(tab, "Total air", typed)
    expect notice(tab) == "A goal can ask for 1 to 390 puffs. Leave it blank for any."
  }

  set_air(tab, "A", "09")
  expect tab.address() == before and tab.is_disabled("Undo")
}

test "a goal's fields keep their order, and its optional parts can be taken off again" {
  set_time_limit(120s)
  tab = open_workshop(1)
  ask_for_sides(tab, [12, 5, 3])
  enter(tab, "Total air", "390")
  tab.type("On the wire", "2")
  expect tab.value("Sides of floating bubble 1") == "12"
  expect notice(tab)
    == "Goal: 3 floating bubbles, with 3, 5 and 12 sides, 390 puffs, and 2 on the wire."

  enter(tab, "Total air", "")
  tab.type("On the wire", "any")
  tab.type("Floating bubbles", "1")
  expect notice(tab) == "Goal: 1 floating bubble, with 12 sides."
}

test "a click chooses a bubble, and nothing leaks when its air is set" {
  set_time_limit(120s)
  tab = open_workshop(1)
  click_at(tab, still_draft(draft_from(1)).shape_of('D').heart)
  tab.click("Less air")
  wait(2s)
  expect bubbles(tab).map(line => line[..4]) == ["A: 9", "B: 6", "C: 8", "D: 4", "E: 7", "F: 6"]
}

test "a new draft has nothing to undo, and Back still finds the old one" {
  set_time_limit(120s)
  tab = open_workshop(1)
  enter(tab, "Title", "First")
  make_your_own(tab)
  expect tab.value("Title") == "First"

  tab.click("Play")
  make_your_own(tab)
  expect tab.value("Title") == "My foam" and tab.is_disabled("Undo")
  tab.click("More air")
  tab.back()
  tab.back()
  expect tab.value("Title") == "First" and tab.is_disabled("Undo")
}

test "two tabs keep their own drafts" {
  set_time_limit(120s)
  (one, other) = (open_workshop(1), open_workshop(1))
  one.click("More air")
  other.click("Less air")
  for tab in [one, other] { tab.reload() }
  expect (one.value("Puffs"), other.value("Puffs")) == ("10", "8")
}

test "a workshop's address that breaks a limit isn't a puzzle" {
  set_time_limit(120s)
  tab = open_workshop(1)
  tab.visit(tab.address().replace("A9_", "A31_"))
  expect message(tab).starts_with("That address isn't a puzzle.")
}

test "How to play explains the workshop, and leaves the draft alone while it's open" {
  set_time_limit(120s)
  tab = open_workshop(1)
  tab.click("How to play")
  expect tab.has_text(css("dialog details[open]"), "Choose two sides of a bubble, films or wire")
  tab.press("m")
  tab.press("escape")
  expect tab.is_disabled("Undo")
}

test "nothing that a restless maker does makes the page panic" {
  set_time_limit(300s)
  open_workshop(each(1, 6)).run_random_steps(40)
}
