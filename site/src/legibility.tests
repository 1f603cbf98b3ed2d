// Whether the labels can be read. The page paints all but its text, and the tests then look at the
// pixels that each piece of text would have covered.
import random
import test_tabs { BrowserTab, becomes_true, css, wait }
import ./ink { Lettering, Pen }
import ./lopsided { swollen }
import ./maker { make_your_own, set_air }
import ./paint { reach }
import ./plan { foam_of }
import ./player { bubbles, message, middle_of_film, open_still_game, pop, settled, tap_at }
import ./point { Point }
import ./puzzles
import ./turn { play, possible_pops }

with test_tabs, Lettering = InvisibleInk {}

data InvisibleInk {}

InvisibleInk is Lettering {
  fn write(self, _pen: Pen, _text: Str, _center: Point, _size: F64, _color: Str) {}
}

// Its place and its size are in the screen's pixels.
data Written { text: Text, center: Point, size: F64 }

// About how wide and high its ink is.
fn Written.span(self) -> Point { Point { x: 0.57 * F64(@text.char_count()), y: 0.75 } * @size }

fn Written.overlaps(self, other: Written) -> Bool {
  (apart, needed) = (other.center - @center, (@span() + other.span()) / 2.0)
  apart.x.abs() < needed.x and apart.y.abs() < needed.y
}

// Reads the one frame that these steps cause a still game to paint.
fn read_frame(tab: BrowserTab, steps: fn()) -> List<Written> {
  earlier = Lettering.write.calls.size
  steps()
  wait(200ms)
  scale = tab.bounding_box(css("canvas")).width / (2.0 * reach)
  Lettering.write.calls[earlier..].map(call => Written {
    text: call.args.text,
    center: (call.args.center + Point { x: reach, y: reach }) * scale,
    size: call.args.size * scale,
  })
}

// Whether it's on a plain, dark ground. A film, the wire or an arrow that ran through it would show
// as a light spot on one of its diagonals.
fn is_clear(tab: BrowserTab, written: Written) -> Bool {
  (width, height) = (written.span().x, written.span().y)
  steps = max(width, height).ceil().to_int_clamped()
  var darkest = 255, lightest = 0
  for corner in [Point { x: width, y: height }, Point { x: width, y: -height }] {
    for step in 0..=steps {
      at = written.center + corner * (F64(step) / F64(steps) - 0.5)
      color = tab.color_at(css("canvas"), at.x, at.y)
      lightness = (2 * color.r + 7 * color.g + color.b) / 10
      darkest = min(darkest, lightness)
      lightest = max(lightest, lightness)
    }
  }

  lightest < 140 and lightest - darkest < 50
}

test "no line runs through the label of a thin bubble on the wire" {
  set_time_limit(120s)
  tab = open_still_game(12)
  for pair in ["JK", "AD", "AC"] { pop(tab, pair, lasting: 4s) }
  frame = read_frame(tab, () => tab.resize(1000, 640))
  letter = frame.find_where(it => it.text == "H") else panic("H isn't written")
  expect frame[letter - 1..=letter + 1].filter(it => is_clear(tab, it)).map(it => it.text)
    == ["4 sides", "H", "4"]
}

test "on a phone, a crowded preview's gains are clear, and its letters are 11 pixels or more" {
  set_time_limit(120s)
  tab = open_still_game(15, is_phone: true)
  tab.resize(360, 640)
  wait(200ms)
  frame = read_frame(tab, () => tap_at(tab, middle_of_film(settled(15), 'A', 'G')))
  gains = frame.filter(it => it.text is "+7" | "−4")
  expect gains.filter(it => is_clear(tab, it)).map(it => it.text) == ["+7", "−4", "−4"]
  large = frame.filter(it => it.size >= 11.0).map(it => it.text)
  expect large.filter(text => text[0] is 'A'..='Z').join("") == "ABCDEFGHIJKLM"
}

test "all that's written in a preview can be read, partway through a random game on any screen" {
  set_time_limit(300s)
  number = each(6, 8, 10, 12, 14, 15)
  (width, height) = [(360, 640), (640, 360), (1000, 640)][number / 2 % 3]
  tab = open_still_game(number)
  var rng = random.new(number), foam = foam_of(puzzles.all[number - 1].plan)
  for _ in 0..puzzles.all[number - 1].par {
    choice = rng.choice(possible_pops(foam)) else panic("there's no film")
    _ = play(edit foam, choice)
    pop(tab, "{choice.kept}{choice.lost}")
    expect becomes_true(30s, () => message(tab) != "The bubbles are trading air…")
  }

  tab.resize(width, height)
  wait(200ms)
  frame = read_frame(tab, () => tab.press("n"))
  expect frame.count(it => it.text[0] is 'A'..='Z' and it.size >= 11.0) == foam.air.size
  for i, written in frame {
    expect is_clear(tab, written) and not frame[..i].any(other => other.overlaps(written))
  }
}

test "a lopsided draft settles in ten seconds, and a finger can choose a tiny bubble by its label" {
  set_time_limit(600s)
  tab = open_still_game(15, is_phone: true)
  tab.resize(360, 640)
  make_your_own(tab)
  tab.set_reduced_motion(false)
  for change in swollen() {
    if change is :set_air(bubble, puffs) { set_air(tab, "{bubble}", "{puffs}") }
  }

  wait(10s)
  expect read_frame(tab, () => ()).is_empty()
  frame = read_frame(tab, () => tab.type("Bubble", "A"))
  expect frame.filter(it => it.size >= 11.0).map(it => it.text).join("")
    == "A30B30C30D30E30F30G30H1I1J1K1L1M1"
  for i, written in frame {
    expect is_clear(tab, written) and not frame[..i].any(other => other.overlaps(written))
  }

  for letter in ["M", "I", "H"] {
    label = frame.first_where(it => it.text == letter) else panic("it isn't written")
    tab.finger_down(css("canvas"), label.center.x, label.center.y)
    tab.finger_up()
    expect tab.value("Bubble") == letter
  }

  tab.tap("More air")
  expect bubbles(tab)[7] == "H: 2 puffs, 5 sides, on the wire"
}
