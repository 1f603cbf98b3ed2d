// Clicks that come straight after typing in the workshop, with no Enter between.
import test_tabs { BrowserTab, css, wait }
import ./edits { draft_from }
import ./maker { enter, notice, open_workshop }
import ./player { address_of, bubbles }
import ./draft { Draft }

with test_tabs

const bad_title = "A title has 1 to 24 characters."
const bad_puffs = "A would have 31 puffs, and a bubble holds 1 to 30."
const bad_total = "A goal can ask for 1 to 390 puffs. Leave it blank for any."

// A slow mouse is held down while the page draws, and may finish thinking.
type Means = mouse | slow_mouse | finger

fn press(tab: BrowserTab, button: Str, means: Means) {
  match means {
    :mouse => tab.click(button)
    :finger => tab.tap(button)
    :slow_mouse => hold(tab, button, () => wait(1s))
  }
}

fn hold(tab: BrowserTab, button: Str, meanwhile: fn()) {
  tab.hover(button)
  tab.pointer_down()
  meanwhile()
  tab.pointer_up()
}

fn has_copied(tab: BrowserTab, draft: Draft) -> Bool {
  tab.copied() is some(link) and link.ends_with(address_of(draft))
}

test "Copy link and Play leave the reason that a title was refused, and work at the next click" {
  set_time_limit(120s)
  means = each(Means.mouse, :finger)
  tab = open_workshop(1, is_phone: means == :finger)
  tab.set_clipboard("earlier")
  for button in ["Play", "Copy link"] {
    tab.type("Title", "Happy birthday to Grandma")
    press(tab, button, means)
    expect notice(tab) == bad_title and tab.value("Title") == "My foam"
    expect tab.copied() == "earlier"
  }

  press(tab, "Copy link", means)
  expect notice(tab) == "The link is copied." and has_copied(tab, draft_from(1))
}

test "More air and Play leave the reason that a number was refused" {
  set_time_limit(120s)
  means = each(Means.mouse, :finger)
  tab = open_workshop(1, is_phone: means == :finger)
  tab.type("Puffs", "31")
  press(tab, "More air", means)
  expect bubbles(tab)[0].starts_with("A: 9 puffs") and notice(tab) == bad_puffs
  expect tab.is_disabled("Undo")
  press(tab, "More air", means)
  expect bubbles(tab)[0].starts_with("A: 10 puffs")

  tab.click("Goal")
  tab.type("Total air", "400")
  press(tab, "Play", means)
  expect tab.is_visible(css(".bench")) and notice(tab) == bad_total
}

test "whatever text is refused, each button leaves the page just as Enter would" {
  set_time_limit(300s)
  means = each(Means.mouse, :slow_mouse, :finger)
  tab = open_workshop(1, is_phone: means == :finger)
  for (tool, field, text) in [
    ("Air", "Title", " "),
    ("Air", "Puffs", "0"),
    ("Air", "Puffs", "2.5"),
    ("Goal", "Total air", "391"),
    ("Goal", "Total air", "lots"),
  ] {
    tab.click(tool)
    enter(tab, field, text)
    expect tab.is_visible(css(".refusal"))
    refused = tab.screen()
    for button in ["Copy link", "Play", "More air", "Less air"] {
      if tool == "Goal" and button.ends_with("air") { continue }
      tab.type(field, text)
      press(tab, button, means)
      expect (button, tab.screen(), tab.copied()) == (button, refused, none)
    }
  }
}

test "a button works as usual once Enter, Tab or another press has ended the typing" {
  set_time_limit(120s)
  tab = open_workshop(1)
  var puffs = 9
  for ending in 0..4 {
    for is_by_keys in [false, true] {
      tab.type("Puffs", "99")
      match ending {
        0 => tab.press("enter")
        1 => tab.press("tab")
        2 => tab.click("More air")
        else => hold(tab, "More air", () => tab.hover(css("h1")))
      }

      expect tab.is_visible(css(".refusal")) and tab.value("Puffs") == "{puffs}"
      if is_by_keys { tab.press_in("More air", "enter") } else { tab.click("More air") }
      puffs += 1
      expect tab.value("Puffs") == "{puffs}" and not tab.is_visible(css(".refusal"))
    }
  }
}
