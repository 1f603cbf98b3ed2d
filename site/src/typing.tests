// Clicks that come straight after typing in the workshop, with no Enter between.
import test_tabs { BrowserTab, css }
import ./edits { draft_from }
import ./maker { notice, open_workshop }
import ./player { address_of, bubbles }
import ./draft { Draft }

with test_tabs

const bad_title = "A title has 1 to 24 characters."
const bad_puffs = "A would have 31 puffs, and a bubble holds 1 to 30."
const bad_total = "A goal can ask for 1 to 390 puffs. Leave it blank for any."

type Means = mouse | finger

fn press(tab: BrowserTab, button: Str, means: Means) {
  match means {
    :mouse => tab.click(button)
    :finger => tab.tap(button)
  }
}

fn has_copied(tab: BrowserTab, draft: Draft) -> Bool {
  tab.copied() is some(link) and link.ends_with(address_of(draft))
}

test "Copy link and Play leave the reason that a title was refused, and work at the next click" {
  set_time_limit(120s)
  means = each(Means.mouse, :finger)
  tab = open_workshop(1, is_phone: means == :finger)
  tab.set_clipboard("earlier")
  for button in ["Play", "Copy link"] {
    tab.type("Title", "Happy birthday to Grandma")
    press(tab, button, means)
    expect notice(tab) == bad_title and tab.value("Title") == "My foam"
    expect tab.copied() == "earlier"
  }

  press(tab, "Copy link", means)
  expect notice(tab) == "The link is copied." and has_copied(tab, draft_from(1))
}

test "More air and Play leave the reason that a number was refused" {
  set_time_limit(120s)
  means = each(Means.mouse, :finger)
  tab = open_workshop(1, is_phone: means == :finger)
  tab.type("Puffs", "31")
  press(tab, "More air", means)
  expect bubbles(tab)[0].starts_with("A: 9 puffs") and notice(tab) == bad_puffs
  expect tab.is_disabled("Undo")
  press(tab, "More air", means)
  expect bubbles(tab)[0].starts_with("A: 10 puffs")

  tab.click("Goal")
  tab.type("Total air", "400")
  press(tab, "Play", means)
  expect tab.is_visible(css(".bench")) and notice(tab) == bad_total
}
