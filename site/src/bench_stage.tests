import test_tabs { BrowserTab, css, wait }
import ./edits { draft_from }
import ./link { zoe, zoes_draft }
import ./maker { ask_for_sides, enter, notice, open_workshop, remove, set_air, split, verdict }
import ./player {
  address_of, bubbles, click_at, color_at, middle_of_film, point_at, still_draft, tap_at,
}

with test_tabs

fn choose_at(tab: BrowserTab, at: Point, is_finger: Bool) {
  if is_finger { tap_at(tab, at) } else { click_at(tab, at) }
  wait(200ms)
}

fn is_green(tab: BrowserTab, at: Point) -> Bool { color_at(tab, at).g > color_at(tab, at).r + 50 }

test "two sides split a bubble in the order that they're chosen, by mouse or finger" {
  set_time_limit(120s)
  is_finger = each(false, true)
  (tab, drawing) = (open_workshop(1, is_phone: is_finger), still_draft(draft_from(1)))
  (ab, ad, at_start) =
    (middle_of_film(drawing, 'A', 'B'), middle_of_film(drawing, 'A', 'D'), bubbles(tab))
  tab.click("Split")
  expect not is_green(tab, ab)
  choose_at(tab, ab, is_finger)
  expect is_green(tab, ab) and bubbles(tab) == at_start
  choose_at(tab, ad, is_finger)
  expect bubbles(tab) == [
    "A: 5 puffs, 5 sides, floating", "B: 6 puffs, 5 sides, on the wire",
    "C: 8 puffs, 4 sides, on the wire", "D: 5 puffs, 5 sides, on the wire",
    "E: 7 puffs, 4 sides, on the wire", "F: 6 puffs, 4 sides, on the wire",
    "G: 4 puffs, 4 sides, floating",
  ]
  expect verdict(tab) == "Par is 1. Of 13 first pops, 4 can reach it."

  tab.click("Undo")
  split(tab, "AD", "AB")
  expect bubbles(tab)[0] == "A: 5 puffs, 4 sides, floating"
  expect bubbles(tab)[6] == "G: 4 puffs, 5 sides, floating"
  remove(tab, "AG")
  expect bubbles(tab) == at_start
}

test "a film is removed by mouse or finger, and a split can begin at the wire" {
  set_time_limit(120s)
  is_finger = each(false, true)
  (tab, drawing) = (open_workshop(1, is_phone: is_finger), still_draft(draft_from(1)))
  tab.click("Remove")
  choose_at(tab, middle_of_film(drawing, 'B', 'C'), is_finger)
  expect bubbles(tab).map(line => line.cut(',').0)
    == ["A: 9 puffs", "B: 14 puffs", "D: 5 puffs", "E: 7 puffs", "F: 6 puffs"]
  expect verdict(tab) == "The goal is already met."

  var joined = drawing.redrawn(draft_from(1, [:remove('B', 'C')]).foam)
  for _ in 0..60 { joined.smooth(5) }
  tab.click("Split")
  choose_at(tab, joined.shape_of('B').heart.direction(), is_finger)
  choose_at(tab, middle_of_film(joined, 'A', 'B'), is_finger)
  expect bubbles(tab)[1..3]
    == ["B: 7 puffs, 4 sides, on the wire", "C: 7 puffs, 4 sides, on the wire"]
}

test "a split that's begun can be dropped, and can't end at a side of another bubble" {
  set_time_limit(120s)
  (tab, drawing) = (open_workshop(1), still_draft(draft_from(1)))
  tab.click("Split")
  click_at(tab, middle_of_film(drawing, 'B', 'C'))
  click_at(tab, middle_of_film(drawing, 'D', 'E'))
  expect notice(tab) == "Those aren't two sides of one bubble."
  expect tab.has_text(css(".tip"), "The split begins at the film between B and C.")

  match each(0..3) {
    0 => click_at(tab, middle_of_film(drawing, 'B', 'C'))
    1 => click_at(tab, Point {})
    else => tab.press("escape")
  }

  expect tab.has_text(css(".tip"), "Choose two sides") and tab.is_disabled("Undo")
}

test "the mouse shows which film a click would remove" {
  set_time_limit(120s)
  tab = open_workshop(1)
  tab.click("Remove")
  point_at(tab, middle_of_film(still_draft(draft_from(1)), 'D', 'E'))
  expect tab.texts(css("#aim")) == ["Remove the film between D and E"]
}

fn expect_refusal(tab: BrowserTab, reason: Str, steps: fn()) {
  before = (tab.address(), bubbles(tab))
  steps()
  expect notice(tab) == reason and (tab.address(), bubbles(tab)) == before
}

test "a split or a removal that would break a limit is refused, and is no step for Undo" {
  set_time_limit(120s)
  tab = open_workshop(1)
  at_start = bubbles(tab)
  set_air(tab, "A", "1")
  expect_refusal(
    tab,
    "A has just 1 puff, so one of its parts would have none.",
    () => split(tab, "AB", "AD"),
  )
  tab.click("Undo")

  remove(tab, "AB")
  expect_refusal(
    tab,
    "A would have two stretches of wire, and can have only one.",
    () => remove(tab, "AE"),
  )
  tab.click("Undo")

  for pair in ["BC", "DE"] { remove(tab, pair) }
  expect_refusal(
    tab,
    "That would leave three bubbles, and a foam needs at least four.",
    () => remove(tab, "BD"),
  )
  for _ in 0..2 { tab.click("Undo") }
  expect bubbles(tab) == at_start and tab.is_disabled("Undo")
}

test "the largest foam can't be split, or have a bubble of over 30 puffs" {
  set_time_limit(120s)
  tab = open_workshop(15)
  expect verdict(tab) == "There's no way to the goal in 3 pops or fewer."
  expect_refusal(
    tab,
    "That would make 14 bubbles, and a foam can have 13 at most.",
    () => split(tab, "AB", "AE"),
  )
  expect_refusal(tab, "E would have 35 puffs, and a bubble holds 1 to 30.", () => remove(tab, "EF"))
  expect tab.is_disabled("Undo")
  remove(tab, "AF")
  expect bubbles(tab)[0] == "A: 30 puffs, 7 sides, floating"
}

test "a split foam with a goal of three parts is played from its address, and Back returns to it" {
  set_time_limit(120s)
  tab = open_workshop(1)
  split(tab, "AB", "AD")
  ask_for_sides(tab, [4, 4])
  enter(tab, "Total air", "5")
  tab.type("On the wire", "4")
  enter(tab, "Title", zoe)
  expect verdict(tab) == "Par is 1. Of 13 first pops, 3 can reach it."

  tab.click("Play")
  expect tab.address() == address_of(zoes_draft()) and tab.texts(css("h2")) == [zoe]
  tab.back()
  expect tab.value("Title") == zoe
  enter(tab, "Total air", "6")
  expect verdict(tab) == "There's no way to the goal in 3 pops or fewer."
}
