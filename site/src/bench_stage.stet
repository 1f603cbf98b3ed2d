// The workshop's canvas, and the ways to choose a part of the foam on it.
import browser
import ./aiming { bubble_at, wall_near }
import ./paint { Marks }
import ./point { Point }
import ./scene
import ./stage { Bubbles, animate, place_of }
import ./walls { Wall }
import ./words
import ./workshop

live marks = Marks {
  bubble: if workshop.tool == :air { workshop.bubble } else { none },
  side: workshop.aim,
  first_side: workshop.first_side,
}

pub view BenchStage() {
  <canvas
    role="presentation"
    on.mount={await animate(element, () => @marks, () => hover_again())}
    class.aiming={workshop.aim is not none}
    on.pointermove={if not event.touch { hover(place_of(event)) }}
    on.pointerleave={if not event.touch { workshop.aim_at(none) }}
    on.click={choose(place_of(event), event.width.to_int_clamped())}
  ></canvas>

  // These give a screen reader what the canvas shows.
  <Bubbles/>
  <div
    class="sr-only"
    id="films"
    role="toolbar"
    aria-label="The foam. Aim with the arrow keys, and choose with Enter."
    tabindex="0"
    on.keydown.enter={choose_aim(event)}
    on.keydown.space={choose_aim(event)}
  >
    for wall in workshop.sides_on_offer {
      <button tabindex="-1" on.click={workshop.choose_side(wall)}>{offer(wall)}</button>
    }
  </div>
  <p class="sr-only" id="aim" role="status">
    if workshop.aim is some(wall) {
      {offer(wall)}
    } else if workshop.tool == :air {
      "{workshop.bubble} is chosen"
    }
  </p>
}

fn offer(wall: Wall) -> Text {
  if workshop.tool == :remove { return "Remove {words.about_wall(wall)}" }
  "Split {if workshop.first_side is none { "from" } else { "to" }} {words.about_wall(wall)}"
}

fn side_near(at: Point) -> Wall? {
  if workshop.tool is :air | :goal { return none }
  wall_near(scene.drawing, at, with_wire: workshop.tool == :split)
}

fn hover(at: Point) { workshop.aim_at(side_near(at), mouse_at: at) }

fn hover_again() {
  if workshop.mouse is some(at) { hover(at) }
}

fn choose(at: Point, canvas_width: Int) {
  if workshop.tool is :split | :remove {
    workshop.choose_side(side_near(at) else return workshop.let_go())
  } else if bubble_at(scene.drawing, at, canvas_width) is some(name) {
    workshop.choose_bubble(name)
  }
}

fn choose_aim(event: KeyEvent) {
  if not event.target_is_self { return }
  event.prevent_default()
  if workshop.tool == :air { Window.focus("puffs") }
  if workshop.aim is some(wall) { workshop.choose_side(wall) }
}
