// Clicks that come straight after typing in the workshop, with no Enter between.
import test_tabs { BrowserTab, css, wait }
import ./edits { draft_from }
import ./goal { Goal }
import ./maker { ask_for_sides, can_share, enter, notice, open_workshop, verdict, verdict_now }
import ./player { address_of, bubbles, let_it_think, tally }
import ./draft { Draft }

with test_tabs

const bad_title = "A title has 1 to 24 characters."
const bad_puffs = "A would have 31 puffs, and a bubble holds 1 to 30."
const bad_total = "A goal can ask for 1 to 390 puffs. Leave it blank for any."
const not_copied = "Nothing was copied, since the puzzle has no par."
const not_played = "The puzzle can't be played, since it has no par."

// A slow mouse is held down while the page draws, and may finish thinking.
type Means = mouse | slow_mouse | finger

fn press(tab: BrowserTab, button: Str, means: Means) {
  match means {
    :mouse => tab.click(button)
    :finger => tab.tap(button)
    :slow_mouse => hold(tab, button, () => wait(1s))
  }
}

// This presses even a disabled button, where `hover` would wait for it to be enabled.
fn hold(tab: BrowserTab, button: Str, meanwhile: fn()) {
  (box, bench) = (tab.bounding_box(button), tab.bounding_box(css(".bench")))
  tab.point_at(css(".bench"), box.x - bench.x + box.width / 2.0, box.y - bench.y + box.height / 2.0)
  tab.pointer_down()
  meanwhile()
  tab.pointer_up()
}

fn has_copied(tab: BrowserTab, draft: Draft) -> Bool {
  tab.copied() is some(link) and link.ends_with(address_of(draft))
}

test "Copy link and Play leave the reason that a title was refused, and work at the next click" {
  set_time_limit(120s)
  means = each(Means.mouse, :finger)
  tab = open_workshop(1, is_phone: means == :finger)
  tab.set_clipboard("earlier")
  for button in ["Play", "Copy link"] {
    tab.type("Title", "Happy birthday to Grandma")
    press(tab, button, means)
    expect notice(tab) == bad_title and tab.value("Title") == "My foam"
    expect tab.copied() == "earlier"
  }

  press(tab, "Copy link", means)
  expect notice(tab) == "The link is copied." and has_copied(tab, draft_from(1))
}

test "More air and Play leave the reason that a number was refused" {
  set_time_limit(120s)
  means = each(Means.mouse, :finger)
  tab = open_workshop(1, is_phone: means == :finger)
  tab.type("Puffs", "31")
  press(tab, "More air", means)
  expect bubbles(tab)[0].starts_with("A: 9 puffs") and notice(tab) == bad_puffs
  expect tab.is_disabled("Undo")
  press(tab, "More air", means)
  expect bubbles(tab)[0].starts_with("A: 10 puffs")

  tab.click("Goal")
  tab.type("Total air", "400")
  press(tab, "Play", means)
  expect tab.is_visible(css(".bench")) and notice(tab) == bad_total
}

test "whatever text is refused, each button leaves the page just as Enter would" {
  set_time_limit(300s)
  means = each(Means.mouse, :slow_mouse, :finger)
  tab = open_workshop(1, is_phone: means == :finger)
  for (tool, field, text) in [
    ("Air", "Title", " "),
    ("Air", "Puffs", "0"),
    ("Air", "Puffs", "2.5"),
    ("Goal", "Total air", "391"),
    ("Goal", "Total air", "lots"),
  ] {
    tab.click(tool)
    enter(tab, field, text)
    expect tab.is_visible(css(".refusal"))
    refused = tab.screen()
    for button in ["Copy link", "Play", "More air", "Less air"] {
      if tool == "Goal" and button.ends_with("air") { continue }
      tab.type(field, text)
      press(tab, button, means)
      expect (button, tab.screen(), tab.copied()) == (button, refused, none)
    }
  }
}

test "a button works as usual once Enter, Tab or another press has ended the typing" {
  set_time_limit(120s)
  tab = open_workshop(1)
  var puffs = 9
  for ending in 0..4 {
    for is_by_keys in [false, true] {
      tab.type("Puffs", "99")
      match ending {
        0 => tab.press("enter")
        1 => tab.press("tab")
        2 => tab.click("More air")
        else => hold(tab, "More air", () => tab.hover(css("h1")))
      }

      expect tab.is_visible(css(".refusal")) and tab.value("Puffs") == "{puffs}"
      if is_by_keys { tab.press_in("More air", "enter") } else { tab.click("More air") }
      puffs += 1
      expect tab.value("Puffs") == "{puffs}" and not tab.is_visible(css(".refusal"))
    }
  }
}

test "one click after typing copies or plays the edited draft, once it has its par" {
  set_time_limit(300s)
  means = each(Means.mouse, :finger)
  tab = open_workshop(12, is_phone: means == :finger)
  press(tab, "Copy link", means)
  tab.type("Puffs", "14")
  press(tab, "Copy link", means)
  expect verdict(tab) == "Par is 3. Of 25 first pops, 8 can reach it."
  expect notice(tab) == "The link is copied."
  expect has_copied(tab, draft_from(12, [:set_air('A', 14)]))

  tab.click("Undo")
  let_it_think(tab)
  tab.type("Puffs", "14")
  press(tab, "Play", means)
  let_it_think(tab)
  expect tally(tab).get(1) == "Par 3" and bubbles(tab)[0].starts_with("A: 14 puffs")
}

test "if the edited draft has no par, a message says that it wasn't copied or played" {
  set_time_limit(120s)
  means = each(Means.mouse, :finger)
  (button, answer) = each(("Copy link", not_copied), ("Play", not_played))
  tab = open_workshop(1, is_phone: means == :finger)
  tab.set_clipboard("earlier")
  tab.click("Goal")
  tab.type("Total air", "390")
  press(tab, button, means)
  expect verdict(tab) == "There's no way to the goal in 3 pops or fewer."
  expect notice(tab) == answer and tab.copied() == "earlier"
}

test "Undo cancels a Play that's waiting for its verdict" {
  set_time_limit(120s)
  means = each(Means.mouse, :finger)
  tab = open_workshop(12, is_phone: means == :finger)
  tab.type("Puffs", "14")
  press(tab, "Play", means)
  expect verdict_now(tab) == "Thinking…"
  press(tab, "Undo", means)
  expect bubbles(tab)[0].starts_with("A: 15 puffs")
  expect verdict(tab) == "Par is 3. Of 25 first pops, 7 can reach it."
  wait(10s)
  expect tab.is_visible(css(".bench"))
}

test "whatever text is accepted, one click goes on with just that draft, or says why it can't" {
  set_time_limit(300s)
  means = each(Means.mouse, :slow_mouse, :finger)
  tab = open_workshop(1, is_phone: means == :finger)
  goal = draft_from(1).wish
  for (tool, field, text, draft, has_par) in [
    ("Air", "Title", "Gran", draft_from(1, [:set_title("Gran")]), true),
    ("Air", "Puffs", "12", draft_from(1, [:set_air('A', 12)]), true),
    ("Goal", "Total air", "9", draft_from(1, [:set_goal(Goal { ..goal, air: 9 })]), true),
    ("Goal", "Total air", "1", draft_from(1, [:set_goal(Goal { ..goal, air: 1 })]), false),
  ] {
    tab.click(tool)
    for button in ["Copy link", "Play"] {
      tab.set_clipboard("earlier")
      tab.type(field, text)
      press(tab, button, means)
      let_it_think(tab)
      is_copied = has_par and button == "Copy link"
      expect if is_copied { has_copied(tab, draft) } else { tab.copied() == "earlier" }
      if has_par and button == "Play" {
        expect tab.address() == address_of(draft)
        tab.back()
      } else {
        excuse = if button == "Play" { not_played } else { not_copied }
        expect notice(tab) == if is_copied { "The link is copied." } else { excuse }
      }

      expect tab.value(field) == text and can_share(tab) == has_par
      tab.click("Undo")
      let_it_think(tab)
    }
  }
}

type Interlude =
  | other_tool
  | other_bubble
  | more_air
  | new_title
  | refused_title
  | unentered_title
  | edit_and_undo
  | back_and_forward

fn act_out(tab: BrowserTab, interlude: Interlude) {
  match interlude {
    :other_tool => tab.click("Split")
    :other_bubble => tab.type("Bubble", "C")
    :more_air => tab.click("More air")
    :new_title => enter(tab, "Title", "Gran")
    :refused_title => enter(tab, "Title", " ")
    :unentered_title => tab.type("Title", "Gr")
    :edit_and_undo => for key in ["m", "z"] { tab.press_in("Air", key) }
    :back_and_forward => {
      tab.back()
      tab.forward()
    }
  }
}

test "a click that's waiting is canceled by any edit or by leaving, and by nothing else" {
  set_time_limit(300s)
  (button, tab) = (each("Copy link", "Play"), open_workshop(1))
  ask_for_sides(tab, [2])
  start = tab.address()
  for interlude in Interlude.all {
    tab.visit(start)
    let_it_think(tab)
    tab.set_clipboard("earlier")
    tab.type("Puffs", "8")
    tab.click(button)
    act_out(tab, interlude)
    expect (interlude, verdict_now(tab)) == (interlude, "Thinking…")

    let_it_think(tab)
    went_on = tab.copied() != "earlier" or tab.address().starts_with("/?made=")
    expect (interlude, went_on) == (interlude, interlude is :other_tool | :other_bubble)
    expect went_on or verdict_now(tab).starts_with("Par is 3.")
    expect (notice(tab) == bad_title) == (interlude == :refused_title)
  }
}

// This draft's par is 3, and with so few frames each verdict takes seconds.
fn open_slow_workshop() -> BrowserTab {
  tab = open_workshop(1)
  tab.set_frame_rate(2)
  ask_for_sides(tab, [2])
  tab
}

test "a press that's dragged off its button shares nothing, and doesn't leave it enabled" {
  set_time_limit(120s)
  tab = open_slow_workshop()
  tab.click("Air")
  let_it_think(tab)
  tab.type("Puffs", "8")
  hold(tab, "Play", () => tab.hover(css("h1")))
  expect verdict_now(tab) == "Thinking…" and not can_share(tab)
  expect verdict(tab).starts_with("Par is 3.") and can_share(tab)
}

test "a button that's enabled only while it's held down doesn't hide a refusal either" {
  set_time_limit(120s)
  tab = open_slow_workshop()
  tab.type("Total air", "400")
  expect not can_share(tab)
  hold(tab, "Copy link", () => {
    expect not can_share(tab)
    let_it_think(tab)
  })

  expect can_share(tab) and notice(tab) == bad_total and tab.copied() is none
}
