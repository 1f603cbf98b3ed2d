import math { pi }
import random
import ./plan { foam_of }
import ./puzzles
import ./sketch { Sketch }
import ./turn { play, possible_pops }

// Adds up the angle that the outline turns through, as seen from the point.
fn surrounds(outline: [Point], at: Point) -> Bool {
  var angle = 0.0
  for i, corner in outline {
    (a, b) = (corner - at, outline[(i + 1) % outline.size] - at)
    angle += a.cross(b).atan2(a.dot(b))
  }

  angle > pi
}

test "each label lies in its own bubble and in no other, all through a game" {
  number = each(0..puzzles.all.size)
  var rng = random.new(number), foam = foam_of(puzzles.all[number].plan)
  var drawing = Sketch(foam)
  loop {
    for _ in 0..20 { drawing.smooth(4) }
    shapes = foam.bubbles().map(bubble => shape_of(drawing.curves, bubble))
    for shape in shapes {
      expect shapes.filter(other => surrounds(other.outline, shape.heart)) == [shape]
    }

    pop = rng.choice(possible_pops(foam)) else return
    for event in play(edit foam, pop) { drawing.follow(event) }
  }
}
