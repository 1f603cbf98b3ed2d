// Steps and questions for the workshop's page tests to share.
import test_tabs { BrowserTab, css }
import ./player { let_it_think, open_still_game }

// The workshop, as it opens from a listed puzzle, with less motion.
pub fn open_workshop(number: Int, is_phone: Bool = false) -> BrowserTab {
  tab = open_still_game(number, is_phone: is_phone)
  make_your_own(tab)
  tab
}

pub fn make_your_own(tab: BrowserTab) {
  tab.click(css(".browse"))
  tab.click("Make your own")
  let_it_think(tab)
}

pub fn make_from_here(tab: BrowserTab) {
  tab.click(css(".browse"))
  tab.click("Make one from here")
  let_it_think(tab)
}

pub fn verdict_now(tab: BrowserTab) -> Text { tab.texts(css(".verdict")).join("") }

// It waits until the page knows.
pub fn verdict(tab: BrowserTab) -> Text {
  let_it_think(tab)
  verdict_now(tab)
}

pub fn notice(tab: BrowserTab) -> Text { tab.texts(css(".notice")).join("") }

pub fn enter(tab: BrowserTab, field: Str, text: Str) {
  tab.type(field, text)
  tab.press("enter")
}

pub fn set_air(tab: BrowserTab, bubble: Str, puffs: Str) {
  tab.click("Air")
  tab.type("Bubble", bubble)
  enter(tab, "Puffs", puffs)
}

pub fn ask_for_sides(tab: BrowserTab, counts: [Int]) {
  tab.click("Goal")
  tab.type("Floating bubbles", "{counts.size}")
  for i, sides in counts { tab.type("Sides of floating bubble {i + 1}", "{sides}") }
}

pub fn can_share(tab: BrowserTab) -> Bool {
  expect tab.is_enabled("Play") == tab.is_enabled("Copy link")
  tab.is_enabled("Play")
}

// `pair` is two letters, such as "AB", or one for that bubble's wire.
fn wall_named(pair: Str) -> Text {
  if pair.size == 1 { "the wire of {pair}" } else { "the film between {pair[..1]} and {pair[1..]}" }
}

pub fn split(tab: BrowserTab, first: Str, second: Str) {
  tab.click("Split")
  tab.press_in("Split from {wall_named(first)}", "enter")
  tab.press_in("Split to {wall_named(second)}", "enter")
}

pub fn remove(tab: BrowserTab, pair: Str) {
  tab.click("Remove")
  tab.press_in("Remove {wall_named(pair)}", "enter")
}
