// What's in view on screens of each size, with no scrolling.
import test_tabs { BrowserTab, css, wait }
import ./player { message, middle_of_film, open_still_game, settled, tally, tap_at }

with test_tabs

// The parts that a player needs, and that this screen cuts off. Upright, the buttons may be below
// it.
fn cut_off(tab: BrowserTab, width: Int, height: Int) -> List<Text> {
  var parts: List<Text> = ["canvas", ".goal", ".goal li", ".message p"]
  if width > height { parts.push(".buttons button") }

  top = tab.bounding_box(css(".game")).y
  parts.filter(part => {
    boxes = tab.bounding_boxes(css(part))
    boxes.is_empty() or not boxes.all(box => {
      0.0 <= box.x < box.x + box.width <= F64(width)
        and top <= box.y < box.y + box.height <= top + F64(height)
    })
  })
}

test "a small phone shows a film with its whole preview, and a second tap there pops it" {
  set_time_limit(120s)
  (width, height) = each((360, 640), (640, 360))
  tab = open_still_game(6, is_phone: true)
  tab.resize(width, height)
  (film, before) = (middle_of_film(settled(6), 'G', 'H'), tab.bounding_box(css("canvas")))

  tap_at(tab, film)
  expect message(tab)
    == "G and H would join, with 13 puffs and 6 sides. D would vanish. "
      + "Then the rest would trade again, and 3 more would vanish. Tap again to pop."
  expect cut_off(tab, width, height) == []
  expect tab.bounding_box(css("canvas")) == before

  tap_at(tab, film)
  wait(15s)
  expect tally(tab)[0] == "Pops 1" and message(tab).starts_with("Solved in 1 pop.")
  expect cut_off(tab, width, height) == []
}

test "a phone held sideways shows the ring, a goal of two parts, the message and the buttons" {
  set_time_limit(120s)
  (width, height) = each((640, 360), (844, 390))
  tab = open_still_game(15, is_phone: true)
  tab.resize(width, height)
  expect tab.count(css(".goal li")) == 2
  expect tab.texts(css(".buttons button")) == ["Undo", "Restart", "Hint"]
  expect cut_off(tab, width, height) == []
}
