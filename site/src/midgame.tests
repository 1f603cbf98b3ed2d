// "Make one from here", which begins a draft in the middle of a game.
import test_tabs { BrowserTab, css, wait }
import ./maker {
  can_share, enter, make_from_here, make_your_own, notice, open_workshop, split, verdict,
}
import ./player {
  begin_pop, bubbles, let_it_think, message, open_still, open_still_game, pop, tally,
}

with test_tabs

fn letters(tab: BrowserTab) -> Text { bubbles(tab).map(line => "{line[..1]}").join("") }

fn stars_won(tab: BrowserTab) -> Text { tab.name_of(css(".message .stars")) }

fn is_offered(tab: BrowserTab) -> Bool {
  tab.click(css(".browse"))
  expect tab.is_visible("Make your own")
  is_there = tab.is_visible("Make one from here")
  tab.click("Close")
  is_there
}

test "a draft begins with the foam as it stands, and its game has its own par and keeps no score" {
  set_time_limit(120s)
  tab = open_still_game(6)
  pop(tab, "AD", lasting: 4s)
  played = bubbles(tab)
  make_from_here(tab)
  expect bubbles(tab) == played and letters(tab) == "ABCEFGHIJ"
  expect tab.address().contains(".A10_wEJHF-") and played.has("H: 13 puffs, 6 sides, floating")
  expect verdict(tab) == "Par is 1. Of 17 first pops, 5 can reach it."
  expect tab.value("Title") == "My foam" and tab.is_disabled("Undo")

  tab.click("Play")
  expect tally(tab)[..2] == ["Pops 0", "Par 1"]
  pop(tab, "AJ", lasting: 12s)
  expect stars_won(tab) == "3 of 3 stars" and tab.stored_keys(:local).is_empty()
  tab.click("All puzzles")
  expect tab.is_visible("0 of 45 stars")
}

test "after the same pop, Make your own still begins from the starting foam" {
  set_time_limit(120s)
  tab = open_still_game(6)
  at_start = bubbles(tab)
  pop(tab, "AD", lasting: 4s)
  make_your_own(tab)
  expect bubbles(tab) == at_start and at_start.size == 10
  expect verdict(tab) == "Par is 1. Of 20 first pops, 1 can reach it."
}

test "while the bubbles are trading, it takes the foam as the turn will leave it" {
  set_time_limit(120s)
  tab = open_still_game(6)
  at_start = bubbles(tab)
  begin_pop(tab, "AJ")
  wait(each(0ms, 600ms, 1500ms))
  expect message(tab) == "The bubbles are trading air…" and letters(tab).contains("D")
  make_from_here(tab)
  made = bubbles(tab)
  expect letters(tab) == "ABCEFGHI" and made[0].starts_with("A: 23 puffs, 6 sides")
  expect made[2].starts_with("C: 1 puff,") and made[3].starts_with("E: 1 puff,")
  expect verdict(tab) == "Par is 1. Of 14 first pops, 1 can reach it."
  always(() => bubbles(tab) == made, () => wait(5s))

  tab.back()
  expect bubbles(tab) == at_start and tally(tab)[0] == "Pops 0" and not is_offered(tab)
}

test "a won game's draft has met its goal, can be edited, and leaves the stars that were earned" {
  set_time_limit(120s)
  tab = open_still_game(1)
  pop(tab, "BC")
  scores = tab.stored(:local, "scores")
  make_from_here(tab)
  expect bubbles(tab)[1].starts_with("B: 14 puffs")
  expect verdict(tab) == "The goal is already met." and not can_share(tab)

  split(tab, "B", "AB")
  expect bubbles(tab)[1..3].map(line => line.cut(',').0) == ["B: 7 puffs", "C: 7 puffs"]
  expect verdict(tab) == "Par is 1. Of 10 first pops, 5 can reach it."
  tab.click("All puzzles")
  expect tab.name_of(css(`a[href="?puzzle=1"] .stars`)) == "3 of 3 stars"
  expect tab.stored(:local, "scores") == scores
}

test "a lost game's draft has no way to the goal" {
  set_time_limit(120s)
  tab = open_still_game(1)
  pop(tab, "AB")
  expect message(tab).starts_with("Too few bubbles are floating")
  make_from_here(tab)
  expect bubbles(tab).size == 5 and bubbles(tab).all(line => line.ends_with("on the wire"))
  expect bubbles(tab)[0].starts_with("A: 19 puffs")
  expect verdict(tab) == "There's no way to the goal in 3 pops or fewer."
}

test "an undone pop and an aim don't count, and a made puzzle's game makes another" {
  set_time_limit(120s)
  tab = open_still_game(10)
  for pair in ["AF", "EI"] { pop(tab, pair, lasting: 4s) }
  tab.click("Undo")
  for _ in 0..19 {
    if not message(tab).starts_with("C and D would join") { tab.press("n") }
  }

  expect message(tab).starts_with("C and D would join")
  make_from_here(tab)
  for _ in 0..2 {
    expect verdict(tab) == "Par is 3. Of 19 first pops, 1 can reach it."
    expect letters(tab) == "ABCDEGHIJ"
    expect notice(tab) == "Goal: 3 floating bubbles, with 3, 4 and 5 sides."
    tab.reload()
  }

  let_it_think(tab)
  tab.click("Copy link")
  link = tab.copied() else panic("nothing was copied")
  friend = open_still("/?{link.cut('?').1 else ""}", browser: "friend")
  pop(friend, "EI", lasting: 4s)
  make_from_here(friend)
  expect letters(friend) == "ABCDEGHJ"
  expect bubbles(friend)[1].starts_with("B: 23 puffs")
  expect bubbles(friend)[5].starts_with("G: 23 puffs")
  expect verdict(friend) == "Par is 2. Of 16 first pops, 2 can reach it."

  friend.click("Play")
  for pair in ["CD", "BH"] { pop(friend, pair, lasting: 6s) }
  expect stars_won(friend) == "3 of 3 stars" and friend.stored_keys(:local).is_empty()

  for _ in 0..2 { friend.back() }
  let_it_think(friend)
  expect letters(friend) == "ABCDEGHIJ" and tally(friend)[..2] == ["Pops 0", "Par 3"]
}

test "it isn't offered while the count of pops is 0, or in the workshop" {
  set_time_limit(120s)
  tab = open_still_game(6)
  for button in ["Undo", "Restart"] {
    expect not is_offered(tab)
    pop(tab, "AD")
    expect is_offered(tab)
    tab.click(button)
  }

  expect not is_offered(tab)
  pop(tab, "AD")
  make_from_here(tab)
  expect not is_offered(tab)
}

test "a foam that breaks a limit is refused with its reason, and the game goes on" {
  set_time_limit(120s)
  (number, pairs, reason) = each(
    (10, "AB", "A would have 31 puffs, and a bubble holds 1 to 30."),
    (4, "BH", "B and G would share more than one film."),
    (1, "AB AD", "A would have two stretches of wire, and can have only one."),
    (1, "AB AC AD AE AF", "It needs at least four bubbles."),
  )

  tab = open_still_game(number)
  for pair in pairs.words() { pop(tab, pair, lasting: 8s) }
  before = (tab.address(), bubbles(tab), tally(tab))
  make_from_here(tab)
  expect tab.texts(css("dialog [role=alert]")) == ["The workshop can't take this foam. {reason}"]
  tab.click("Close")
  expect (tab.address(), bubbles(tab), tally(tab)) == before

  tab.click("Undo")
  tab.click(css(".browse"))
  expect tab.count(css("dialog [role=alert]")) == 0
}

test "the keys alone make one from a fresh foam, and then edit it" {
  set_time_limit(120s)
  tab = open_still("/?foam=1")
  pop(tab, "FK", lasting: 4s)
  played = bubbles(tab)
  tab.press_in("All puzzles", "enter")
  for _ in 0..20 {
    if not tab.is_focused("Make one from here") { tab.press("tab") }
  }

  tab.press(each("enter", "space"))
  expect tab.value("Title") == "My foam" and bubbles(tab) == played
  tab.press("l")
  expect bubbles(tab) != played
  tab.press("z")
  expect bubbles(tab) == played and tab.is_disabled("Undo")
}

test "How to play mentions it" {
  tab = open_still_game(1)
  tab.click("How to play")
  tab.click(css("summary", text: "Making your own"))
  expect tab.has_text(
    css("dialog details[open]"),
    "After a pop, “Make one from here” opens the workshop",
  )
}

test "Back returns to a puzzle that was won on a first visit, even after a reload" {
  set_time_limit(120s)
  tab = open_still("/")
  pop(tab, "BC")
  make_from_here(tab)
  expect letters(tab) == "ABDEF"
  if each(false, true) { tab.reload() }
  tab.back()
  expect tab.texts(css(".brief h2")) == ["First Pop"] and tally(tab)[0] == "Pops 0"
}

test "an earlier draft's edits can't be undone in the new one, and a refusal doesn't lose them" {
  set_time_limit(120s)
  tab = open_workshop(10)
  enter(tab, "Title", "Steps")
  tab.click("Play")
  pop(tab, "AB")
  make_from_here(tab)
  tab.click("Close")
  tab.back()
  expect tab.value("Title") == "Steps" and tab.is_enabled("Undo")

  tab.click("Play")
  pop(tab, "AF")
  make_from_here(tab)
  expect tab.value("Title") == "My foam" and tab.is_disabled("Undo")
}
