// The canvas, and the loop that moves and paints it.
import browser
import ./paint { paint }
import ./plan { foam_of }
import ./puzzles
import ./sketch { Sketch }

var sketch = Sketch(foam_of(puzzles.all[13].plan))

fn animate(canvas: HTMLCanvasElement) {
  pen = canvas.get_context("2d") else return
  loop {
    now = await Window.next_frame()
    @sketch.smooth(4)
    sharpen(canvas)
    paint(pen, @sketch, now / 1000.0)
  }
}

// Gives the canvas one pixel for each of the screen's.
fn sharpen(canvas: HTMLCanvasElement) {
  pixels = (F64(canvas.client_width) * window.device_pixel_ratio).to_int_clamped(1, 1600)
  if canvas.width == pixels and canvas.height == pixels { return }
  canvas.width = pixels
  canvas.height = pixels
}

pub view Stage() {
  <canvas role="img" aria-label="The foam" on.mount={await animate(element)}></canvas>
}
