import test_tabs { BrowserTab, becomes_true, css, wait }
import ./edits { draft_from }
import ./goal { Goal }
import ./link { zoe, zoes_draft }
import ./player { address_of, bubbles, let_it_think, message, open_game, open_still, pop, tally }

with test_tabs

fn title(tab: BrowserTab) -> Text { tab.texts(css(".brief h2")).join("") }

test "a made puzzle earns stars but keeps no score, though it has a listed puzzle's title" {
  set_time_limit(120s)
  tab = open_still(address_of(draft_from(6, [:set_air('D', 4), :set_title("Avalanche")])))
  expect title(tab) == "Avalanche" and tally(tab) == ["Pops 0", "Par 2", "Total air 53"]
  for pair in ["AD", "AJ"] { pop(tab, pair, lasting: 12s) }
  expect message(tab) == "Solved in 2 pops. It can't be done in fewer."
  expect tab.name_of(css(".message .stars")) == "3 of 3 stars"
  expect bubbles(tab).has("H: 13 puffs, 4 sides, floating")
  expect tab.stored_keys(:local).is_empty()

  tab.click("All puzzles")
  expect tab.is_visible("0 of 45 stars")
  tab.click("Close")
  tab.click("Next")
  expect tab.address().starts_with("/?foam=") and title(tab).starts_with("Foam ")
}

test "a made puzzle shows its own title and goal, and has previews, hints, Undo and Restart" {
  set_time_limit(120s)
  tab = open_still(address_of(zoes_draft()))
  expect title(tab) == zoe
  expect tab.texts(css(".goal strong")) == [
    "Leave just 2 floating bubbles, with 4 and 4 sides",
    "They must hold 5 puffs between them",
    "Leave 4 bubbles on the wire",
  ]

  at_start = bubbles(tab)
  tab.press("n")
  expect message(tab).contains("would join")
  for button in ["Undo", "Restart"] {
    pop(tab, "BC")
    tab.click(button)
    expect bubbles(tab) == at_start
  }

  tab.click("Hint")
  let_it_think(tab)
  expect message(tab).ends_with("You're 1 pop away.")
  pop(tab, "EF", lasting: 4s)
  expect message(tab).starts_with("Solved in 1 pop.")
}

test "the page goes on answering while it works out a par, and offers nothing to pop" {
  set_time_limit(120s)
  tab = open_game(address_of(draft_from(14)))
  wait(1s)
  tab.click("How to play")
  tab.click("Close")
  expect tab.is_visible("Thinking…") and tab.count(css("#films button")) == 0
  expect becomes_true(10s, () => tally(tab) == ["Pops 0", "Par 3", "Total air 120"])
}

test "a bad address opens the first puzzle, and says so" {
  set_time_limit(120s)
  (good, tab) = (address_of(zoes_draft()), open_still("/"))
  addresses: List<Text> = [
    "/?puzzle=99",
    "/?puzzle=",
    "/?foam=x",
    "/?foam=100000",
    "/?made=",
    good[..good.size - 25],
    good.replace("A5_", "A31_"),
    good.replace("G4_BCDA", "G4_CBDA"),
    good.replace(".5.", ".6."),
    address_of(draft_from(1, [:set_goal(Goal { floating: [5] })])),
    address_of(draft_from(15)),
  ]

  for address in addresses {
    tab.visit(address)
    let_it_think(tab)
    expect (address, title(tab), message(tab))
      == (address, "First Pop", "That address isn't a puzzle. {puzzles.all[0].tip}")
  }
}

test "it's the first unsolved puzzle, and its score is kept" {
  set_time_limit(120s)
  tab = open_still(address_of(zoes_draft()).replace(".5.", ".6."))
  pop(tab, "BC")
  tab.reload()
  let_it_think(tab)
  expect title(tab) == "Last Breath" and message(tab).starts_with("That address isn't a puzzle.")
}

test "an address that asks for no puzzle stays silent" {
  tab = open_game(each("/", "/?ref=mail"))
  expect title(tab) == "First Pop" and message(tab) == puzzles.all[0].tip
}

test "a garbled escape in a title opens the puzzle, with a replacement character" {
  set_time_limit(120s)
  tab = open_still(address_of(draft_from(1)).replace("%20", "%FF"))
  expect title(tab) == "My\u{FFFD}foam" and tally(tab)[1] == "Par 1"
}
