// What the canvas shows. A turn is decided at once, and the scene then acts it out.
import ./plan { foam_of }
import ./puzzles
import ./sketch { Sketch }
import ./turn { Event }

const steps_a_second = 200.0

pub var drawing = Sketch(foam_of(puzzles.all[0].plan))

// How long things have been moving, in seconds.
pub var clock = 0.0

// While nothing moves, nothing is computed or painted.
pub var is_moving = true

// Shows another drawing, and drops any turn that was being acted out.
pub fn show(take next: Sketch) {
  act_out.stop()
  @drawing = next
  @is_moving = true
}

pub action act_out(events: List<Event>) {
  queue if running

  for event in events {
    @drawing.follow(event)
    @is_moving = true
    await sleep(500ms)
  }
}

pub fn advance(seconds: F64) {
  steps = steps_by(@clock + seconds) - steps_by(@clock)
  @clock += seconds
  if steps == 0 { return }

  @drawing.smooth(steps)
  @is_moving = not @drawing.is_at_rest()
}

fn steps_by(seconds: F64) -> Int { (seconds * steps_a_second).floor().to_int_clamped() }
