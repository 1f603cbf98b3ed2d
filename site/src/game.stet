// The puzzle that's being played, and the player's moves.
import extra/undo
import ./plan { foam_of }
import ./puzzles
import ./scene
import ./sketch { Sketch }
import ./turn { Pop, can_pop, play }

pub var puzzle = puzzles.all[0]
pub var pops = 0

// The foam at the end of the latest turn, which the scene may still be catching up with.
pub var foam = foam_of(puzzles.all[0].plan)

// A sketch holds its foam, so Undo brings back the very picture that the player left.
var history = undo.History<Sketch>.new()

pub live is_ready = not scene.act_out.running

pub fn pop(choice: Pop) {
  if not @is_ready or not can_pop(@foam, choice) { return }

  @history.record(scene.drawing)
  @pops += 1
  scene.act_out(play(edit @foam, choice))
}

pub fn take_back() {
  var drawing = scene.drawing
  if @history.undo(edit drawing) { resume(drawing, @pops - 1) }
}

pub fn start_over() {
  @history.clear()
  resume(Sketch(foam_of(@puzzle.plan)), 0)
}

fn resume(take drawing: Sketch, pops_so_far: Int) {
  @foam = drawing.foam
  @pops = pops_so_far
  scene.show(drawing)
}
