import random
import ./plan { foam_of }
import ./puzzles
import ./samples { flower }
import ./turn { Pop, play, possible_pops }

// Runs some frames, and checks each one.
fn run(edit sketch: Sketch, frames: Int) {
  for _ in 0..frames {
    sketch.smooth(4)
    expect is_faithful(sketch.curves, sketch.foam.walls)
  }
}

test "a game's drawing is always faithful, and comes to rest with room for every bubble and film" {
  set_time_limit(120s)
  number = each(0..puzzles.all.size)
  var rng = random.new(number), foam = foam_of(puzzles.all[number].plan)
  var sketch = Sketch(foam)
  loop {
    run(edit sketch, 90)
    expect sketch.foam == foam and not sketch.is_stalled
    expect sketch.curves.all(curve => curve.length() > 0.12)
    expect sketch.curves.all(curve => curve.beads.all(bead => bead.velocity.length() < 0.002))
    expect areas(sketch.curves).all((bubble, area) => area.is_near(due_area(foam, bubble), 0.05))

    // The wire is painted as a circle, wherever its stretches are.
    wire = sketch.curves.filter(curve => not curve.wall.is_film()).flat_map(curve => curve.points())
    expect wire.all(at => at.length().is_near(1.0, 1e-9))

    pop = rng.choice(possible_pops(foam)) else return
    for event in play(edit foam, pop) {
      sketch.follow(event)
      expect is_faithful(sketch.curves, sketch.foam.walls)
      run(edit sketch, 25)
    }
  }
}

test "the drawing stays faithful when a hidden tab plays a game with no frames" (seed: u32) {
  var rng = random.new(seed)
  var foam = foam_of(puzzles.all[rng.below(puzzles.all.size)].plan)
  var sketch = Sketch(foam)
  while rng.choice(possible_pops(foam)) is some(pop) {
    for event in play(edit foam, pop) { sketch.follow(event) }
    expect is_faithful(sketch.curves, foam.walls)
  }
}

test "every puzzle comes fully to rest, so that the page can stop painting" {
  var sketch = Sketch(foam_of(puzzles.all[each(0..puzzles.all.size)].plan))
  expect not sketch.is_at_rest()
  run(edit sketch, 400)
  expect sketch.is_at_rest()
}

test "a move that would throw a film across another is refused, and smoothing then goes on" {
  var sketch = Sketch(foam_of(flower))
  sketch.curves[0].beads[5].velocity.x = 3.0
  before = sketch.curves
  expect not sketch.smooth(1)
  expect sketch.curves == before
  expect sketch.smooth(1)
  expect sketch.curves != before
}

test "Staircase goes on relaxing after two pops, at ten frames a second" {
  var foam = foam_of(puzzles.all[9].plan)
  var sketch = Sketch(foam)
  for (kept, lost) in [('G', 'H'), ('B', 'F')] {
    for _ in 0..20 { sketch.smooth(20) }
    for event in play(edit foam, Pop { kept, lost }) {
      sketch.follow(event)
      for _ in 0..10 { sketch.smooth(20) }
    }
  }

  for _ in 0..30 { sketch.smooth(20) }
  expect areas(sketch.curves).all((bubble, area) => area.is_near(due_area(foam, bubble), 0.05))
  expect sketch.is_at_rest()
}

// A long move is the likeliest to be refused, and the scene's longest frame has twenty steps.
test "whichever two pops a puzzle begins with, a refused frame is followed by one that moves" {
  set_time_limit(300s)
  var start = Sketch(foam_of(puzzles.all[each(0..puzzles.all.size)].plan))
  for _ in 0..15 { start.smooth(20) }
  for first in possible_pops(start.foam) {
    var sketch = copy start, foam = copy start.foam
    for event in play(edit foam, first) { sketch.follow(event) }
    for _ in 0..15 { sketch.smooth(20) }
    for second in possible_pops(foam) {
      var popped = copy sketch
      popped.follow(:popped(second))
      expect popped.smooth(20) or popped.smooth(20)
    }
  }
}

test "a lopsided foam doesn't turn in its frame for ever" {
  var foam = foam_of(puzzles.all[11].plan)
  var sketch = Sketch(foam)
  for (kept, lost) in [('G', 'K'), ('G', 'J'), ('A', 'D'), ('E', 'F')] {
    run(edit sketch, 100)
    for event in play(edit foam, Pop { kept, lost }) { sketch.follow(event) }
  }

  run(edit sketch, 3000)
  expect sketch.is_at_rest()

  // The next pop sets it moving again.
  sketch.follow(:popped(possible_pops(foam)[0]))
  run(edit sketch, 1)
  expect not sketch.is_at_rest()
}
