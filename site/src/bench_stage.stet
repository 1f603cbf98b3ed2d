// The workshop's canvas, and the ways to choose a part of the foam on it.
import browser
import ./aiming { bubble_at }
import ./paint { Marks }
import ./scene
import ./stage { Bubbles, animate, place_of }
import ./workshop

live marks = Marks { bubble: if workshop.tool == :air { workshop.bubble } else { none } }

pub view BenchStage() {
  <canvas
    role="presentation"
    on.mount={await animate(element, () => @marks, () => ())}
    on.click={choose(event)}
  ></canvas>
  <Bubbles/>
}

fn choose(event: PointerEvent) {
  name = bubble_at(scene.drawing, place_of(event), event.width.to_int_clamped()) else return
  workshop.pick_up(:air)
  workshop.choose_bubble(name)
}
