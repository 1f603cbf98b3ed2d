import random
import ./paint { overlay_for, reach }
import ./player { is_inside, still_drawing }
import ./puzzles
import ./shape { shape_of }
import ./sketch { Sketch }
import ./turn { Pop, play, possible_pops }

// The canvas's width at 640 by 360.
const smallest_canvas = 325

fn check_overlay(drawing: Sketch, aim: Pop?, canvas_width: Int) {
  outlook = Forecast(drawing.foam, aim)
  names = drawing.foam.bubbles()
  bubbles = names.map(name => (shape_of(drawing.curves, name), outlook.label_for(name)))
  Overlay { plates, arrows } = overlay_for(bubbles, drawing.curves, outlook, canvas_width)

  expect plates.map(it => it.label.name) == names and arrows.size == outlook.leaks.size
  for i, plate in plates {
    rect = plate.rect
    expect is_inside(drawing, plate.label.name, rect.center)
    expect max(rect.center.x.abs() + rect.half.x, rect.center.y.abs() + rect.half.y) < reach
    expect plates[..i].all(other => rect.way_off(other.rect) is none)
    for corner in arrows.flat_map(it => it.corners) {
      apart = corner - rect.center
      expect apart.x.abs() > rect.half.x or apart.y.abs() > rect.half.y
    }
  }
}

test "all through a game, each plate is on its own bubble, and covers no other and no arrow" {
  number = each(1..=puzzles.all.size)
  var rng = random.new(number), drawing = still_drawing(number, ""), foam = copy drawing.foam
  loop {
    for width in [smallest_canvas, 800] {
      check_overlay(drawing, none, width)
      for aim in possible_pops(foam) { check_overlay(drawing, aim, width) }
    }

    pop = rng.choice(possible_pops(foam)) else return
    for event in play(edit foam, pop) { drawing.follow(event) }
    for _ in 0..40 { drawing.smooth(5) }
  }
}

test "the plates of two tiny neighbors are parted" {
  check_overlay(
    still_drawing(15, "KL DJ BG BM CD BH"),
    Pop { kept: 'A', lost: 'B' },
    smallest_canvas,
  )
}

test "an arrow finds room between two plates that meet over its film" {
  check_overlay(still_drawing(15, "DI DE DK"), Pop { kept: 'C', lost: 'D' }, smallest_canvas)
}
