// Clicks that come straight after typing in the workshop, with no Enter between.
import test_tabs { BrowserTab, css, wait }
import ./edits { draft_from }
import ./maker { enter, notice, open_workshop, verdict, verdict_now }
import ./player { address_of, bubbles, let_it_think, tally }
import ./draft { Draft }

with test_tabs

const bad_title = "A title has 1 to 24 characters."
const bad_puffs = "A would have 31 puffs, and a bubble holds 1 to 30."
const bad_total = "A goal can ask for 1 to 390 puffs. Leave it blank for any."
const not_copied = "Nothing was copied, since the puzzle has no par."
const not_played = "The puzzle can't be played, since it has no par."

// A slow mouse is held down while the page draws, and may finish thinking.
type Means = mouse | slow_mouse | finger

fn press(tab: BrowserTab, button: Str, means: Means) {
  match means {
    :mouse => tab.click(button)
    :finger => tab.tap(button)
    :slow_mouse => hold(tab, button, () => wait(1s))
  }
}

fn hold(tab: BrowserTab, button: Str, meanwhile: fn()) {
  tab.hover(button)
  tab.pointer_down()
  meanwhile()
  tab.pointer_up()
}

fn has_copied(tab: BrowserTab, draft: Draft) -> Bool {
  tab.copied() is some(link) and link.ends_with(address_of(draft))
}

test "Copy link and Play leave the reason that a title was refused, and work at the next click" {
  set_time_limit(120s)
  means = each(Means.mouse, :finger)
  tab = open_workshop(1, is_phone: means == :finger)
  tab.set_clipboard("earlier")
  for button in ["Play", "Copy link"] {
    tab.type("Title", "Happy birthday to Grandma")
    press(tab, button, means)
    expect notice(tab) == bad_title and tab.value("Title") == "My foam"
    expect tab.copied() == "earlier"
  }

  press(tab, "Copy link", means)
  expect notice(tab) == "The link is copied." and has_copied(tab, draft_from(1))
}

test "More air and Play leave the reason that a number was refused" {
  set_time_limit(120s)
  means = each(Means.mouse, :finger)
  tab = open_workshop(1, is_phone: means == :finger)
  tab.type("Puffs", "31")
  press(tab, "More air", means)
  expect bubbles(tab)[0].starts_with("A: 9 puffs") and notice(tab) == bad_puffs
  expect tab.is_disabled("Undo")
  press(tab, "More air", means)
  expect bubbles(tab)[0].starts_with("A: 10 puffs")

  tab.click("Goal")
  tab.type("Total air", "400")
  press(tab, "Play", means)
  expect tab.is_visible(css(".bench")) and notice(tab) == bad_total
}

test "whatever text is refused, each button leaves the page just as Enter would" {
  set_time_limit(300s)
  means = each(Means.mouse, :slow_mouse, :finger)
  tab = open_workshop(1, is_phone: means == :finger)
  for (tool, field, text) in [
    ("Air", "Title", " "),
    ("Air", "Puffs", "0"),
    ("Air", "Puffs", "2.5"),
    ("Goal", "Total air", "391"),
    ("Goal", "Total air", "lots"),
  ] {
    tab.click(tool)
    enter(tab, field, text)
    expect tab.is_visible(css(".refusal"))
    refused = tab.screen()
    for button in ["Copy link", "Play", "More air", "Less air"] {
      if tool == "Goal" and button.ends_with("air") { continue }
      tab.type(field, text)
      press(tab, button, means)
      expect (button, tab.screen(), tab.copied()) == (button, refused, none)
    }
  }
}

test "a button works as usual once Enter, Tab or another press has ended the typing" {
  set_time_limit(120s)
  tab = open_workshop(1)
  var puffs = 9
  for ending in 0..4 {
    for is_by_keys in [false, true] {
      tab.type("Puffs", "99")
      match ending {
        0 => tab.press("enter")
        1 => tab.press("tab")
        2 => tab.click("More air")
        else => hold(tab, "More air", () => tab.hover(css("h1")))
      }

      expect tab.is_visible(css(".refusal")) and tab.value("Puffs") == "{puffs}"
      if is_by_keys { tab.press_in("More air", "enter") } else { tab.click("More air") }
      puffs += 1
      expect tab.value("Puffs") == "{puffs}" and not tab.is_visible(css(".refusal"))
    }
  }
}

test "one click after typing copies or plays the edited draft, once it has its par" {
  set_time_limit(300s)
  means = each(Means.mouse, :finger)
  tab = open_workshop(12, is_phone: means == :finger)
  press(tab, "Copy link", means)
  tab.type("Puffs", "14")
  press(tab, "Copy link", means)
  expect verdict(tab) == "Par is 3. Of 25 first pops, 8 can reach it."
  expect notice(tab) == "The link is copied."
  expect has_copied(tab, draft_from(12, [:set_air('A', 14)]))

  tab.click("Undo")
  let_it_think(tab)
  tab.type("Puffs", "14")
  press(tab, "Play", means)
  let_it_think(tab)
  expect tally(tab).get(1) == "Par 3" and bubbles(tab)[0].starts_with("A: 14 puffs")
}

test "if the edited draft has no par, a message says that it wasn't copied or played" {
  set_time_limit(120s)
  means = each(Means.mouse, :finger)
  (button, answer) = each(("Copy link", not_copied), ("Play", not_played))
  tab = open_workshop(1, is_phone: means == :finger)
  tab.set_clipboard("earlier")
  tab.click("Goal")
  tab.type("Total air", "390")
  press(tab, button, means)
  expect verdict(tab) == "There's no way to the goal in 3 pops or fewer."
  expect notice(tab) == answer and tab.copied() == "earlier"
}

test "Undo cancels a Play that's waiting for its verdict" {
  set_time_limit(120s)
  means = each(Means.mouse, :finger)
  tab = open_workshop(12, is_phone: means == :finger)
  tab.type("Puffs", "14")
  press(tab, "Play", means)
  expect verdict_now(tab) == "Thinking…"
  press(tab, "Undo", means)
  expect bubbles(tab)[0].starts_with("A: 15 puffs")
  expect verdict(tab) == "Par is 3. Of 25 first pops, 7 can reach it."
  wait(10s)
  expect tab.is_visible(css(".bench"))
}
