import test_tabs { wait }
import ./ink { Lettering }
import ./player { begin_pop, color_at, middle_of_film, open_still_game, point_at, settled }
import ./point { Point }
import ./turn { play }
import ./walls { Name }

// This paints nothing. The tests read its calls.
data Notepad {}

Notepad is Lettering {
  fn write(self, _pen: Pen, _text: Str, _center: Point, _size: F64, _color: Str) {}
}

// A ray from a point that's inside a bubble crosses its walls an odd number of times.
fn is_inside(drawing: Sketch, bubble: Name, at: Point) -> Bool {
  var crossings = 0
  for side in drawing.curves.filter(it => it.wall.bounds(bubble)) {
    for i in 0..side.links() {
      (a, b) = (side.beads[i].at - at, side.beads[i + 1].at - at)
      if (a.y < 0.0) != (b.y < 0.0) and (a.cross(b) > 0.0) == (a.y < 0.0) { crossings += 1 }
    }
  }

  crossings % 2 == 1
}

// All that these steps cause to be written inside each bubble. With less motion, that's one frame.
fn read_bubbles(drawing: Sketch, steps: fn()) -> List<Text> {
  earlier = Lettering.write.calls.size
  steps()
  wait(200ms)
  written = Lettering.write.calls[earlier..].map(call => (call.args.text, call.args.center))
  drawing.foam.bubbles().map(bubble => {
    written.filter(((_, at)) => is_inside(drawing, bubble, at)).map(((text, _)) => text).join(", ")
  })
}

test "each bubble is painted with its own sides, air and letter, after a turn and after Undo"
    with test_tabs, Lettering = Notepad {} {
  set_time_limit(120s)
  tab = open_still_game(1)
  var drawing = settled(1), foam = copy drawing.foam
  for event in play(edit foam, Pop { kept: 'A', lost: 'B' }) { drawing.follow(event) }
  for _ in 0..150 { drawing.smooth(4) }

  begin_pop(tab, "AB")
  wait(2s)
  expect read_bubbles(drawing, () => tab.resize(900, 600))
    == ["5 sides, 19, A", "3 sides, 6, C", "4 sides, 5, D", "4 sides, 7, E", "3 sides, 4, F"]
  expect read_bubbles(settled(1), () => tab.press("z")) == [
    "5 sides, 9, A", "4 sides, 6, B", "4 sides, 8, C", "4 sides, 5, D", "4 sides, 7, E",
    "4 sides, 6, F",
  ]
}

test "while a pop is foretold, each bubble is painted with its own gain or loss"
    with test_tabs, Lettering = Notepad {} {
  set_time_limit(120s)
  (tab, drawing) = (open_still_game(2), settled(2))

  // B and D lie at the film's ends, and so each would lose a side.
  expect read_bubbles(drawing, () => point_at(tab, middle_of_film(drawing, 'A', 'C'))) == [
    "6 sides, 13, A, +5",
    "vanishes, 3, B, −3",
    "joins A, C",
    "3 sides, 8, D, −2",
    "4 sides, 6, E, −2",
    "5 sides, 7, F, +1",
    "5 sides, 7, G, +1",
  ]
}

test "the figures reach the canvas, in white, at the heart of each bubble" with test_tabs {
  set_time_limit(120s)
  (tab, drawing) = (open_still_game(1), settled(1))
  tab.resize(1280, 800)
  wait(200ms)
  for bubble in drawing.foam.bubbles() {
    heart = shape_of(drawing.curves, bubble).heart
    across =
      List.filled_by(21, i => color_at(tab, heart + Point { x: 0.005 * F64(i - 10), y: -0.02 }))
    expect 0 < across.count(color => min(color.r, min(color.g, color.b)) > 235) < across.size
  }
}
