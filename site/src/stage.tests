import test_tabs { BrowserTab, css, role, wait }
import ./player {
  bubbles, color_at, message, middle_of_film, open_game, point_at, settled, tally, tap_at,
}

with test_tabs

fn is_white(tab: BrowserTab, at: Point) -> Bool {
  color = color_at(tab, at)
  min(color.r, min(color.g, color.b)) > 235
}

test "pointing at a film foretells its pop in words, colors and arrows, until the pointer leaves" {
  set_time_limit(120s)
  (tab, drawing) = (open_game(), settled(1))
  tab.resize(1280, 800)
  wait(2s)

  // C would be left with three sides, and leak into D, which has four.
  film = middle_of_film(drawing, 'C', 'D')
  toward_d = film.direction().turned_left()

  // This far along the film, an arrow's head is white, and its shaft doesn't reach.
  beside = film + film.direction() * 0.011
  (barb, inside_c) = (beside + toward_d * 0.011, film - toward_d * 0.08)
  pink = color_at(tab, inside_c)
  expect not is_white(tab, barb)

  point_at(tab, middle_of_film(drawing, 'A', 'B'))
  wait(200ms)
  expect message(tab).starts_with("A and B would join, with 15 puffs and 5 sides.")
  expect is_white(tab, barb) and not is_white(tab, beside - toward_d * 0.011)
  expect color_at(tab, inside_c).b < pink.b - 10

  tab.hover(css("h1"))
  wait(200ms)
  expect message(tab).starts_with("The middle bubble has five sides.")
  expect not is_white(tab, barb) and bubbles(tab).size == 6
}

test "a finger pops a film only by tapping it twice running" {
  set_time_limit(120s)
  (tab, drawing) = (open_game(), settled(1))
  wait(2s)
  tap_at(tab, middle_of_film(drawing, 'A', 'B'))
  tap_at(tab, middle_of_film(drawing, 'D', 'E'))
  tap_at(tab, Point {})
  tap_at(tab, middle_of_film(drawing, 'D', 'E'))
  expect message(tab).starts_with("D and E would join, with 12 puffs and 4 sides.")
  expect bubbles(tab).size == 6
  tap_at(tab, middle_of_film(drawing, 'D', 'E'))
  expect bubbles(tab).has("D: 12 puffs, 4 sides, on the wire")
}

test "a click pops the film that's foretold, though the films have moved under a still mouse" {
  set_time_limit(120s)
  tab = open_game("/?puzzle=2")
  point_at(tab, Point { x: 0.15, y: 0.2 })
  expect message(tab).starts_with("A and G would join")
  wait(2s)
  lost = message(tab)[6..7]
  tab.pointer_down()
  tab.pointer_up()
  expect bubbles(tab).size == 6 and not bubbles(tab).any(line => line.starts_with(lost))
}

test "wherever the mouse waits while the foam settles, a click does just what's foretold" {
  set_time_limit(300s)
  tab = open_game("/?puzzle=4")
  point_at(tab, Point { x: each(-0.5, -0.25, 0.2, 0.55), y: each(-0.45, 0.15) })
  wait(1500ms)
  foretold = message(tab)
  tab.pointer_down()
  tab.pointer_up()

  (pair, outcome) = foretold.cut_text(" would join, with ")
  expect bubbles(tab).size == if outcome is none { 8 } else { 7 }
  (size, _) = (outcome else return).cut('.')
  expect bubbles(tab).any(line => line.starts_with("{pair[..1]}: {size.replace(" and", ",")}"))
  expect not bubbles(tab).any(line => line.starts_with(pair[6..]))
}

test "a finger is told to tap again, on a touch screen that has a mouse too" {
  set_time_limit(120s)
  tab = open_game()
  wait(2s)
  tap_at(tab, middle_of_film(settled(1), 'A', 'B'))
  expect message(tab) == "A and B would join, with 15 puffs and 5 sides. Tap again to pop."
}

type Means = mouse | finger | keys

test "on any device, it's just the player who last aimed with a finger who is told to tap again" {
  set_time_limit(300s)
  tab = open_game(is_phone: each(false, true))
  wait(2s)
  drawing = settled(1)
  for i, means in [Means.keys, :finger, :mouse, :finger, :keys, :mouse] {
    film = middle_of_film(drawing, 'A', Char("BCDEFB"[i]))
    match means {
      :mouse => point_at(tab, film)
      :finger => tap_at(tab, film)
      :keys => tab.press("n")
    }

    expect message(tab).contains("would join")
    expect message(tab).ends_with("Tap again to pop.") == (means == :finger)
  }
}

test "a chain is foretold in the same words by mouse, finger and keys, and aiming changes nothing" {
  set_time_limit(120s)
  tab = open_game("/?puzzle=6")
  wait(2s)
  film = middle_of_film(settled(6), 'G', 'H')
  before = (bubbles(tab), tally(tab))
  foretold = "G and H would join, with 13 puffs and 6 sides. D would vanish. "
    + "Then the rest would trade again, and 3 more would vanish."

  point_at(tab, film)
  expect message(tab) == foretold
  tab.hover(css("h1"))
  tap_at(tab, film)
  expect message(tab) == "{foretold} Tap again to pop."
  for _ in 0..tab.count(css("#films button")) { tab.press("n") }
  expect message(tab) == foretold

  // This pop wins, so it would save a score.
  expect (bubbles(tab), tally(tab)) == before and tab.stored_keys(:local).is_empty()
  tab.press("enter")
  wait(200ms)
  expect tally(tab)[0] == "Pops 1" and tab.stored_keys(:local).size == 1
}

test "How to play says that a preview's figures are for the first round" {
  tab = open_game()
  tab.click("How to play")
  expect tab.has_text(
    role(:dialog),
    "Its figures and arrows are for the first round of trade only.",
  )
}
