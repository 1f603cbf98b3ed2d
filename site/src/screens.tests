// What's in view on screens of each size, with no scrolling.
import test_tabs { BoundingBox, BrowserTab, css, wait }
import ./link { zoes_draft }
import ./maker { notice, verdict }
import ./player {
  address_of, open_still, still_draft, message, middle_of_film, open_still_game, pop, settled,
  still_drawing, tally, tap_at,
}
import ./puzzles

with test_tabs

// The parts that a player needs, and that this screen cuts off. Upright, the buttons may be below
// it.
fn cut_off(tab: BrowserTab, width: Int, height: Int) -> List<Text> {
  var parts: List<Text> = ["canvas", ".goal", ".goal li", ".message p"]
  if width > height { parts.push(".buttons button") }
  cut_off_among(tab, parts, width, height)
}

fn cut_off_among(tab: BrowserTab, parts: [Text], width: Int, height: Int) -> List<Text> {
  top = tab.bounding_box(css(".game")).y
  parts.filter(part => {
    boxes = tab.bounding_boxes(css(part))
    boxes.is_empty() or not boxes.all(box => {
      0.0 <= box.x < box.x + box.width <= F64(width)
        and top <= box.y < box.y + box.height <= top + F64(height)
    })
  })
}

test "a small phone shows a film with its whole preview, and a second tap there pops it" {
  set_time_limit(120s)
  (width, height) = each((360, 640), (640, 360))
  tab = open_still_game(6, is_phone: true)
  tab.resize(width, height)
  (film, before) = (middle_of_film(settled(6), 'G', 'H'), tab.bounding_box(css("canvas")))

  tap_at(tab, film)
  expect message(tab)
    == "G and H would join, with 13 puffs and 6 sides. D would vanish. "
      + "Then the rest would trade again, and 3 more would vanish. Tap again to pop."
  expect cut_off(tab, width, height) == []
  expect tab.bounding_box(css("canvas")) == before

  tap_at(tab, film)
  wait(15s)
  expect tally(tab)[0] == "Pops 1" and message(tab).starts_with("Solved in 1 pop.")
  expect cut_off(tab, width, height) == []
}

test "a phone held sideways shows the ring, a goal of two parts, the message and the buttons" {
  set_time_limit(120s)
  (width, height) = each((640, 360), (844, 390))
  tab = open_still_game(15, is_phone: true)
  tab.resize(width, height)
  expect tab.count(css(".goal li")) == 2
  expect tab.texts(css(".buttons button")) == ["Undo", "Restart", "Hint"]
  expect cut_off(tab, width, height) == []
}

// Some upright phones, and sideways screens of all shapes from the smallest up.
fn screens() -> List<(Int, Int)> {
  var found: List<(Int, Int)> = [(360, 640), (375, 667), (412, 660), (600, 700)]
  for width in [640, 667, 740, 844, 1000, 1280] {
    for height in [360, 390, 440, 500, 580, 630, 720] {
      if width > height { found.push((width, height)) }
    }
  }

  found
}

test "on every screen, the longest previews are in view, and leave the ring where it was" {
  set_time_limit(300s)

  // No preview is longer in a listed puzzle's first four pops, for a goal of one part or of two.
  (number, pairs, a, b) = each((10, "AB AG", 'A', 'C'), (15, "DJ AC FG", 'H', 'M'))
  tab = open_still_game(number, is_phone: each(true, false))
  for pair in pairs.words() { pop(tab, pair, lasting: 6s) }

  var rings = List<BoundingBox>()
  for (width, height) in screens() {
    tab.resize(width, height)
    rings.push(tab.bounding_box(css("canvas")))
  }

  tap_at(tab, middle_of_film(still_drawing(number, pairs), a, b))
  expect message(tab).ends_with("1 more would vanish. Tap again to pop.")
  for i, (width, height) in screens() {
    tab.resize(width, height)
    expect (width, height, cut_off(tab, width, height)) == (width, height, [])
    expect (width, height, tab.bounding_box(css("canvas"))) == (width, height, rings[i])
  }
}

test "each puzzle's ring, goal and tip are in view on the smallest phone, held either way" {
  set_time_limit(300s)
  tab = open_still_game(1, is_phone: true)
  for number in 1..=puzzles.all.size {
    tab.visit("/?puzzle={number}")
    for (width, height) in [(360, 640), (640, 360)] {
      tab.resize(width, height)
      expect (number, width, cut_off(tab, width, height)) == (number, width, [])
    }
  }
}

test "a made puzzle's ring, its goal of three parts and its tip are in view on the smallest phone" {
  set_time_limit(120s)
  (width, height) = each((360, 640), (640, 360))
  tab = open_still(address_of(zoes_draft()), is_phone: true)
  tab.resize(width, height)
  expect tab.count(css(".goal li")) == 3 and cut_off(tab, width, height) == []
}

// No random draft in twenty thousand had a longer preview than this one's A and I.
const wordiest = "3-4-4.36.3.A30_CDBILMKJH-B1_ADwCHI-C30_DAHBwGFE-D1_wBACE-E1_wDCF-F3_wECG-G1_CwF-"
  + "H3_JIBCA-I4_ABHJKL-J3_IHAK-K1_IJAML-L1_AIKM-M1_KAL"

test "on every screen, so are the widest title, the longest goal and the longest preview" {
  set_time_limit(300s)
  draft = link.read("{"W".repeat(24)}.{wordiest}") else panic("it isn't a draft")
  tab = open_still(address_of(draft), is_phone: each(true, false))
  var rings = List<BoundingBox>()
  for (width, height) in screens() {
    tab.resize(width, height)
    rings.push(tab.bounding_box(css("canvas")))
  }

  tap_at(tab, middle_of_film(still_draft(draft), 'A', 'I'))
  expect message(tab).contains("B, D, E, G, J, K, L and M would vanish. Then the rest")
  for i, (width, height) in screens() {
    tab.resize(width, height)
    expect (width, height, cut_off(tab, width, height)) == (width, height, [])
    expect (width, height, tab.bounding_box(css("canvas"))) == (width, height, rings[i])
    expect not tab.overflows_horizontally(css("html"))
  }
}

test "after a bad address, the message is in view whichever puzzle is the first unsolved" {
  set_time_limit(300s)
  tab = open_still("/?puzzle=99", is_phone: true)
  for solved in 0..puzzles.all.size {
    scores = puzzles.all[..solved].map(puzzle => "\"{puzzle.title}\":9").join(",")
    tab.store(:local, "scores", "\{\"fewest_pops\":\{{scores}}}")
    tab.reload()
    expect message(tab) == "That address isn't a puzzle. {puzzles.all[solved].tip}"
    for (width, height) in [(360, 640), (640, 360)] {
      tab.resize(width, height)
      expect (solved, width, cut_off(tab, width, height)) == (solved, width, [])
    }
  }
}

test "on every screen, the workshop's ring, verdict, refusal and tools are in view together" {
  set_time_limit(300s)
  text = "x.10-11-12.390.12.{wordiest.cut_last('.').1 else ""}"
  tab = open_still("/?draft={text}", is_phone: each(true, false))
  expect verdict(tab) == "There's no way to the goal in 3 pops or fewer."
  tab.click("More air")
  expect notice(tab) == "A would have 31 puffs, and a bubble holds 1 to 30."

  // This tool is the tallest and the widest.
  tab.click("Goal")
  parts: List<Text> = ["canvas", ".verdict", ".refusal", "input", "select", ".buttons button"]
  for (width, height) in screens() {
    tab.resize(width, height)
    expect (width, height, cut_off_among(tab, parts, width, height)) == (width, height, [])
  }
}

test "on the smallest phone, no tool or message moves the workshop's ring" {
  set_time_limit(120s)
  (width, height) = each((360, 640), (640, 360))
  tab = open_still("/?draft=x.{wordiest}", is_phone: true)
  tab.resize(width, height)
  ring = tab.bounding_box(css("canvas"))
  for button in ["More air", "Split", "Remove", "Goal", "Copy link"] {
    tab.tap(button)
    expect tab.bounding_box(css("canvas")) == ring and not tab.overflows_horizontally(css("html"))
  }
}

// The list of puzzles after a pop, scrolled down to its buttons.
fn open_list_after(number: Int, pair: Str, width: Int, height: Int) -> BrowserTab {
  tab = open_still_game(number, is_phone: true)
  pop(tab, pair, lasting: 4s)
  tab.resize(width, height)
  tab.tap(css(".browse"))
  tab.scroll_by(css("dialog"), 0.0, 2000.0)
  tab
}

fn is_within(inner: BoundingBox, outer: BoundingBox) -> Bool {
  outer.x <= inner.x < inner.x + inner.width <= outer.x + outer.width
    and outer.y <= inner.y < inner.y + inner.height <= outer.y + outer.height
}

test "on the smallest phone, the three buttons under the list can be read whole and tapped" {
  set_time_limit(120s)
  (width, height) = each((360, 640), (640, 360))
  tab = open_list_after(6, "AD", width, height)
  labels: List<Text> = ["Make your own", "Make one from here", "Blow a fresh foam"]
  expect tab.texts(css("dialog footer button")) == labels
  expect cut_off_among(tab, ["dialog"], width, height) == []
  for label in labels {
    expect is_within(tab.bounding_box(label), tab.bounding_box(css("dialog")))
  }

  for part in labels + [css("dialog"), css("html")] { expect not tab.overflows_horizontally(part) }

  tab.tap("Make one from here")
  expect verdict(tab) == "Par is 1. Of 17 first pops, 5 can reach it."
}

test "a refusal there is in view, and leaves the button under the finger" {
  set_time_limit(120s)
  (width, height) = each((360, 640), (640, 360))
  tab = open_list_after(10, "AB", width, height)
  before = tab.bounding_box("Make one from here")
  tab.tap("Make one from here")
  expect is_within(tab.bounding_box(css(".refusal")), tab.bounding_box(css("dialog")))
  expect (tab.bounding_box("Make one from here").y - before.y).abs() < 1.0
}
