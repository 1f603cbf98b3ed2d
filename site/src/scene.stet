// What the canvas shows. A turn is decided at once, and the scene then acts it out.
import random
import ./curve { Curve }
import ./goal { floating_bubbles }
import ./leaks { Leak }
import ./plan { foam_of }
import ./puzzles
import ./sketch { Sketch }
import ./sound
import ./sparks { Spark, flurry, puff, spray }
import ./turn { Event }
import ./walls { Name, Wall }

const steps_a_second = 200.0
const puff_flight = 650ms

pub var drawing = Sketch(foam_of(puzzles.all[0].plan))
pub var flying = List<Spark>()

// How long things have been moving, in seconds.
pub var clock = 0.0

// While nothing moves, nothing is computed or painted.
pub var is_moving = true

var rng = random.new(1)

// Shows another drawing, and drops any turn that was being acted out.
pub fn show(take next: Sketch) {
  act_out.stop()
  @drawing = next
  @flying = []
  stir()
}

pub action act_out(events: List<Event>, is_win: Bool) {
  queue if running

  for event in events {
    match event {
      :popped(pop) => burst(pop.kept, pop.lost)
      :vanished(bubble, heir) => burst(bubble, heir)
      :traded(round) if round.is_empty() => continue
      :traded(round) => {
        launch(round.map(leak => puff_for(leak)))
        sound.trickle(round.size)
        await sleep(puff_flight)
      }
    }

    @drawing.follow(event)
    stir()
    await sleep(pause_after(event))
  }

  if is_win { celebrate() }
}

fn celebrate() {
  sound.fanfare()
  for bubble in floating_bubbles(@drawing.foam) {
    heart = @drawing.shape_of(bubble).heart
    launch(flurry(heart, edit @rng))
  }
}

// Emptied bubbles need time to shrink before they go.
fn pause_after(event: Event) -> Duration {
  if event is not :traded(_) { return 400ms }
  if @drawing.foam.air.any((_, puffs) => puffs == 0) { 700ms } else { 100ms }
}

fn burst(a: Name, b: Name) {
  film = film_where(wall => wall.parts(a, b))
  sound.pop(film.length())
  launch(spray(film, edit @rng))
}

fn puff_for(leak: Leak) -> Spark {
  (giver, taker) = (@drawing.shape_of(leak.from), @drawing.shape_of(leak.to))
  film = film_where(wall => wall.id == leak.film)
  puff(giver.heart, film, taker.heart, F64(puff_flight.ms()) / 1000.0)
}

fn film_where(is_wanted: fn(Wall) -> Bool) -> Curve {
  @drawing.curves.first_where(film => is_wanted(film.wall)) else panic("the film isn't drawn")
}

fn wants_stillness() -> Bool { Window.matches_media("(prefers-reduced-motion: reduce)") }

fn launch(take more: List<Spark>) {
  if wants_stillness() { return }
  @flying.append(more)
  @is_moving = true
}

// Wakes the canvas. For someone who has asked for less motion, the films settle before it's
// painted.
fn stir() {
  @is_moving = true
  if not wants_stillness() { return }
  for _ in 0..60 { @drawing.smooth(5) }
}

pub fn advance(seconds: F64) {
  if wants_stillness() {
    @flying = []
    @is_moving = false
    return
  }

  steps = steps_by(@clock + seconds) - steps_by(@clock)
  @clock += seconds
  if steps > 0 { @drawing.smooth(steps) }
  for edit spark in @flying { spark.age += seconds }
  @flying.retain(spark => spark.age < spark.life)
  @is_moving = not (@flying.is_empty() and @drawing.is_at_rest())
}

fn steps_by(seconds: F64) -> Int { (seconds * steps_a_second).floor().to_int_clamped() }
