// Steps and questions for the page tests to share.
import test_tabs { BrowserTab, TestColor, becomes_true, css, open_blank_tab, wait }
import ./address
import ./draft { Draft }
import ./paint { reach }
import ./plan { foam_of }
import ./point { Point }
import ./puzzles
import ./sketch { Sketch }
import ./turn { Pop, play }
import ./walls { Name }

// Frames are slow to paint without a GPU, so the tests ask for few, in a small window.
pub fn open_game(address: Str = "/", is_phone: Bool = false, browser: Str = "tab") -> BrowserTab {
  tab = open_blank_tab(browser: browser)
  if is_phone { tab.add_touch_screen() }
  tab.set_frame_rate(10)
  tab.resize(840, 560)
  tab.visit(address)
  tab
}

// With less motion, the foam settles at once, and is painted just once after each change.
pub fn open_still_game(number: Int, is_phone: Bool = false) -> BrowserTab {
  tab = open_game(is_phone: is_phone)
  tab.set_reduced_motion(true)
  tab.visit("/?puzzle={number}")
  wait(500ms)
  tab
}

// The same for any address. It waits until the page has stopped thinking.
pub fn open_still(address: Str, is_phone: Bool = false, browser: Str = "tab") -> BrowserTab {
  tab = open_game(is_phone: is_phone, browser: browser)
  tab.set_reduced_motion(true)
  tab.visit(address)
  let_it_think(tab)
  tab
}

pub fn let_it_think(tab: BrowserTab) {
  expect becomes_true(10s, () => not tab.is_visible("Thinking…"))
  wait(200ms)
}

pub fn address_of(draft: Draft) -> Text { "/{address.of_made(draft)}" }

// Begins a turn from the keyboard. `pair` is two letters, such as "AB".
pub fn begin_pop(tab: BrowserTab, pair: Str) {
  tab.press_in("Pop the film between {pair[..1]} and {pair[1..]}", "enter")
}

pub fn pop(tab: BrowserTab, pair: Str, lasting: Duration = 2s) {
  begin_pop(tab, pair)
  wait(lasting)
}

pub fn bubbles(tab: BrowserTab) -> List<Text> { tab.texts(css("#bubbles li")) }

pub fn message(tab: BrowserTab) -> Text { tab.texts(css(".message")).join("") }

pub fn tally(tab: BrowserTab) -> List<Text> { tab.texts(css(".tally div")) }

// A puzzle's drawing once it has come to rest. Puzzles are numbered from 1.
pub fn settled(number: Int) -> Sketch {
  var drawing = Sketch(foam_of(puzzles.all[number - 1].plan))
  for _ in 0..100 { drawing.smooth(4) }
  drawing
}

// The drawing that a still game shows after these pops, such as "AB DE".
pub fn still_drawing(number: Int, pairs: Str) -> Sketch {
  var foam = foam_of(puzzles.all[number - 1].plan), drawing = Sketch(foam)
  for _ in 0..60 { drawing.smooth(5) }
  for pair in pairs.words() {
    for event in play(edit foam, Pop { kept: Char(pair[0]), lost: Char(pair[1]) }) {
      if event is :traded([]) { continue }
      drawing.follow(event)
      for _ in 0..60 { drawing.smooth(5) }
    }
  }

  drawing
}

// What a still page shows of a draft that it has just opened.
pub fn still_draft(draft: Draft) -> Sketch {
  var drawing = Sketch.made(draft.foam)
  for _ in 0..60 { drawing.smooth(5) }
  drawing
}

pub fn middle_of_film(drawing: Sketch, a: Name, b: Name) -> Point {
  film = drawing.curves.first_where(curve => curve.wall.parts(a, b)) else panic("they don't touch")
  film.middle()
}

pub fn pixel_of(tab: BrowserTab, at: Point) -> Point {
  (at + Point { x: reach, y: reach }) * (tab.bounding_box(css("canvas")).width / (2.0 * reach))
}

pub fn point_at(tab: BrowserTab, at: Point) {
  pixel = pixel_of(tab, at)
  tab.point_at(css("canvas"), pixel.x, pixel.y)
}

pub fn tap_at(tab: BrowserTab, at: Point) {
  pixel = pixel_of(tab, at)
  tab.finger_down(css("canvas"), pixel.x, pixel.y)
  tab.finger_up()
}

pub fn color_at(tab: BrowserTab, at: Point) -> TestColor {
  pixel = pixel_of(tab, at)
  tab.color_at(css("canvas"), pixel.x, pixel.y)
}

pub fn click_at(tab: BrowserTab, at: Point) {
  point_at(tab, at)
  tab.pointer_down()
  tab.pointer_up()
}

// A ray from a point that's inside a bubble crosses its walls an odd number of times.
pub fn is_inside(drawing: Sketch, bubble: Name, at: Point) -> Bool {
  var crossings = 0
  for side in drawing.curves.filter(it => it.wall.bounds(bubble)) {
    for i in 0..side.links() {
      (a, b) = (side.beads[i].at - at, side.beads[i + 1].at - at)
      if (a.y < 0.0) != (b.y < 0.0) and (a.cross(b) > 0.0) == (a.y < 0.0) { crossings += 1 }
    }
  }

  crossings % 2 == 1
}
