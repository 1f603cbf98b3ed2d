import test_tabs { BrowserTab, css, wait }
import ./player { begin_pop, bubbles, message, open_game, pop, tally }

with test_tabs

fn title(tab: BrowserTab) -> Text { tab.texts(css(".brief h2")).join("") }

test "Next opens the next puzzle, and a later visit begins at the first that's unsolved" {
  set_time_limit(120s)
  tab = open_game()
  pop(tab, "BC")
  expect title(tab) == "First Pop"
  tab.click("Next")
  expect title(tab) == "Last Breath" and tally(tab) == ["Pops 0", "Par 1", "Total air 44"]
  tab.visit("/")
  expect title(tab) == "Last Breath"
}

test "choosing a puzzle in the middle of a turn leaves nothing of the old game" {
  set_time_limit(120s)
  tab = open_game()
  begin_pop(tab, "AB")
  tab.click("Puzzle 1 of 15")
  tab.click(css("a", showing: "Twins"))
  wait(2s)
  expect title(tab) == "Twins" and tab.address() == "/?puzzle=3"
  expect bubbles(tab).size == 8 and tab.is_disabled("Undo")
  tab.back()
  expect title(tab) == "First Pop"
}

test "an address that names no puzzle opens the first" {
  tab = open_game()
  for address in ["/?puzzle=0", "/?puzzle=16", "/?puzzle=soap"] {
    tab.visit(address)
    expect title(tab) == "First Pop"
  }
}

test "the best score is kept, even when another tab then does worse" {
  set_time_limit(120s)
  (first, second) = (open_game("/?puzzle=2"), open_game("/?puzzle=2"))
  pop(first, "AE", lasting: 4s)
  for pair in ["AD", "BC"] { pop(second, pair, lasting: 4s) }
  expect message(second) == "Solved in 2 pops. It can be done in 1."
  expect second.name_of(css(".message .stars")) == "2 of 3 stars"

  second.reload()
  second.click("Puzzle 2 of 15")
  expect second.is_visible("3 of 45 stars")
  expect second.name_of(css("a[aria-current] .stars")) == "3 of 3 stars"
}

test "a fresh foam has an address that gives the same foam again" {
  set_time_limit(120s)
  tab = open_game()
  tab.click("Puzzle 1 of 15")
  tab.click("Blow a fresh foam")
  (link, blown) = (tab.address(), bubbles(tab))
  expect link == "/?foam={title(tab)[5..]}" and blown.size >= 10

  tab.click("All puzzles")
  tab.click("Blow a fresh foam")
  expect bubbles(tab) != blown
  tab.visit(link)
  expect bubbles(tab) == blown
}

test "on a first visit, Back returns to the puzzle that was just solved" {
  set_time_limit(120s)
  tab = open_game()
  pop(tab, "BC")
  tab.click("Next")
  tab.back()
  expect title(tab) == "First Pop"
}

test "on a first visit, choosing the puzzle that's being played keeps its game" {
  set_time_limit(120s)
  tab = open_game()
  pop(tab, "AB")
  tab.click("Puzzle 1 of 15")
  tab.click(css("a[aria-current]"))
  expect tally(tab)[0] == "Pops 1"
}

type Errand = solve | choose_first | choose_second | go_back

fn run_errand(tab: BrowserTab, errand: Errand) {
  match errand {
    :solve => if tally(tab)[0] == "Pops 0" {
      begin_pop(tab, if title(tab) == "First Pop" { "BC" } else { "AE" })
    }
    :choose_first | :choose_second => {
      tab.click(css(".browse"))
      tab.click(
        css("a", showing: if errand == :choose_first { "First Pop" } else { "Last Breath" })
      )
    }
    :go_back => if tab.address() != "/" { tab.back() }
  }
}

test "in one visit an address keeps its puzzle, and a game lasts until the puzzle changes" {
  set_time_limit(300s)
  tab = open_game()
  var titles = Map<Text, Text>()
  titles["/"] = "First Pop"
  titles["/?puzzle=1"] = "First Pop"
  titles["/?puzzle=2"] = "Last Breath"
  for errand in [each(Errand.all), each(Errand.all), :go_back, :go_back] {
    (old_title, old_pops) = (title(tab), tally(tab)[0])
    run_errand(tab, errand)
    expect titles.get(tab.address()) == title(tab)
    if errand == :solve { continue }
    expect tally(tab)[0] == if title(tab) == old_title { old_pops } else { "Pops 0" }
  }
}

test "a damaged score doesn't stop the page from opening" {
  set_time_limit(120s)
  tab = open_game()
  tab.store(:local, "scores", `{"fewest_pops":{"First Pop":-9223372036854775808}}`)
  tab.reload()
  expect title(tab) == "Last Breath"
}
