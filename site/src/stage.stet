// The canvas, the loop that moves and paints it, and the ways to choose a film on it.
import browser
import ./aiming { pop_near }
import ./game
import ./hints
import ./paint { Marks, paint, reach }
import ./point { Point }
import ./scene
import ./turn { Pop, can_pop, possible_pops }
import ./words

live marks = Marks { aim: game.aim, hint: hints.suggestion }

// After its graphics restart, the browser gives the canvas back blank.
var is_wiped = false

pub view Stage() {
  // Not every browser says on the click itself that it came from a finger or a stylus.
  var is_tap = false
  live foam = scene.drawing.foam

  <canvas
    role="presentation"
    on.mount={await animate(element, () => @marks, () => hover_again())}
    class.aiming={game.aim is some(pop) and can_pop(@foam, pop)}
    on.pointermove={if not taps(event) { hover(place_of(event)) }}
    on.pointerleave={if not taps(event) { stop_hovering() }}
    on.pointerdown={@is_tap = taps(event)}
    on.click={choose(place_of(event), @is_tap)}
  ></canvas>

  // These give a screen reader what the canvas shows.
  <Bubbles/>
  <div
    class="sr-only"
    id="films"
    role="toolbar"
    aria-label="Films. Aim with the arrow keys, and pop with Enter."
    tabindex="0"
    on.keydown.enter={pop_aim(event)}
    on.keydown.space={pop_aim(event)}
  >
    for pop in possible_pops(@foam) key "{pop.kept}{pop.lost}" {
      <button tabindex="-1" on.click={game.pop(pop)}>
        "Pop the film between {pop.kept} and {pop.lost}"
      </button>
    }
  </div>
}

pub view Bubbles() {
  live foam = scene.drawing.foam

  <ul class="sr-only" id="bubbles" aria-label="Bubbles">
    for bubble in @foam.bubbles() { <li>{words.about_bubble(@foam, bubble)}</li> }
  </ul>
}

// A stylus counts as a finger, even if it can hover.
fn taps(event: PointerEvent) -> Bool { event.touch or event.pen }

fn hover(at: Point) { game.aim_at(pop_near(scene.drawing, at), :mouse(at)) }

fn hover_again() {
  if game.aimer is some(:mouse(at)) { hover(at) }
}

// Chromium says that a mouse has left when it was a stylus, so a tap's aim has to outlast that.
fn stop_hovering() {
  if game.aimer is not some(:tap) { game.drop_aim() }
}

// A finger can't hover, so its first tap on a film only aims.
fn choose(at: Point, is_tap: Bool) {
  choice = pop_near(scene.drawing, at)
  is_sure = not is_tap or choice == game.aim
  game.aim_at(choice, if is_tap { :tap } else { :mouse(at) })
  if is_sure and choice is some(pop) { game.pop(pop) }
}

fn pop_aim(event: KeyEvent) {
  if not event.target_is_self { return }
  event.prevent_default()
  if game.aim is some(pop) { game.pop(pop) }
}

pub fn place_of(event: PointerEvent) -> Point {
  Point { x: event.x / event.width - 0.5, y: event.y / event.height - 0.5 } * (2.0 * reach)
}

pub fn animate(canvas: HTMLCanvasElement, marks_now: fn() -> Marks, aim_again: fn()) {
  pen = canvas.get_context("2d") else return
  canvas.on_contextrestored(_ => @is_wiped = true)
  var last_frame = await Window.next_frame(), last_marks = marks_now()
  loop {
    now = await Window.next_frame()
    is_stale = sharpen(canvas) or @is_wiped or scene.is_moving or marks_now() != last_marks

    if scene.is_moving {
      // A hidden tab gets no frames, so a long gap counts as a short one.
      scene.advance(min(now - last_frame, 100.0) / 1000.0)

      // Another film may have drifted under the mouse.
      aim_again()
    }

    if is_stale {
      paint(pen, scene.drawing, marks_now(), scene.flying, scene.clock)
      @is_wiped = false
    }

    last_marks = marks_now()
    last_frame = now
  }
}

// Gives the canvas one pixel for each of the screen's. It returns true if that wiped it.
fn sharpen(canvas: HTMLCanvasElement) -> Bool {
  pixels = (F64(canvas.client_width) * window.device_pixel_ratio).to_int_clamped(1, 1800)
  if canvas.width == pixels and canvas.height == pixels { return false }
  canvas.width = pixels
  canvas.height = pixels
  true
}
