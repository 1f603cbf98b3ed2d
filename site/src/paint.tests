import test_tabs { wait }
import ./ink { Lettering }
import ./player {
  begin_pop, color_at, is_inside, middle_of_film, open_still_game, point_at, settled,
}
import ./point { Point }
import ./turn { play }

// This paints nothing. The tests read its calls.
data Notepad {}

Notepad is Lettering {
  fn write(self, _pen: Pen, _text: Str, _center: Point, _size: F64, _color: Str) {}
}

// All that these steps cause to be written inside each bubble. With less motion, that's one frame.
fn read_bubbles(drawing: Sketch, steps: fn()) -> List<Text> {
  earlier = Lettering.write.calls.size
  steps()
  wait(200ms)
  written = Lettering.write.calls[earlier..].map(call => (call.args.text, call.args.center))
  drawing.foam.bubbles().map(bubble => {
    written.filter(((_, at)) => is_inside(drawing, bubble, at)).map(((text, _)) => text).join(", ")
  })
}

test "each bubble is painted with its own sides, air and letter, after a turn and after Undo"
    with test_tabs, Lettering = Notepad {} {
  set_time_limit(120s)
  tab = open_still_game(1)
  var drawing = settled(1), foam = copy drawing.foam
  for event in play(edit foam, Pop { kept: 'A', lost: 'B' }) { drawing.follow(event) }
  for _ in 0..150 { drawing.smooth(4) }

  begin_pop(tab, "AB")
  wait(2s)
  expect read_bubbles(drawing, () => tab.resize(900, 600))
    == ["5 sides, A, 19", "3 sides, C, 6", "4 sides, D, 5", "4 sides, E, 7", "3 sides, F, 4"]
  expect read_bubbles(settled(1), () => tab.press("z")) == [
    "5 sides, A, 9", "4 sides, B, 6", "4 sides, C, 8", "4 sides, D, 5", "4 sides, E, 7",
    "4 sides, F, 6",
  ]
}

test "while a pop is foretold, each bubble is painted with its own gain or loss"
    with test_tabs, Lettering = Notepad {} {
  set_time_limit(120s)
  (tab, drawing) = (open_still_game(2), settled(2))

  // B and D lie at the film's ends, and so each would lose a side.
  expect read_bubbles(drawing, () => point_at(tab, middle_of_film(drawing, 'A', 'C'))) == [
    "6 sides, A, 13, +5",
    "vanishes, B, 3, −3",
    "joins A, C",
    "3 sides, D, 8, −2",
    "4 sides, E, 6, −2",
    "5 sides, F, 7, +1",
    "5 sides, G, 7, +1",
  ]
}

test "the figures reach the canvas, in white, at the heart of each bubble" with test_tabs {
  set_time_limit(120s)
  (tab, drawing) = (open_still_game(1), settled(1))
  tab.resize(1280, 800)
  wait(200ms)
  for bubble in drawing.foam.bubbles() {
    // The air is to the right of the letter, and the two are centered together.
    figure = drawing.shape_of(bubble).heart + Point { x: 0.04, y: -0.02 }
    across = List.filled_by(21, i => color_at(tab, figure + Point { x: 0.005 * F64(i - 10) }))
    expect 0 < across.count(color => min(color.r, min(color.g, color.b)) > 235) < across.size
  }
}
