// The puzzle that's being played, and the player's moves.
import extra/undo
import ./address { Source }
import ./hints
import ./judge
import ./plan { foam_of }
import ./point { Point }
import ./progress
import ./puzzles
import ./scene
import ./sketch { Sketch }
import ./turn { Event, Pop, can_pop, play }

pub type Phase = choosing | trading | won | lost
pub type Aimer = mouse(at: Point) | tap | keys

// What an address that names no puzzle stands for. It's fixed for the visit, so that Back works.
var landing = progress.first_unsolved()

// It's none while there's no puzzle to play.
pub live source: Source? = match address.requested {
  :puzzle(asked) => asked
  :candidate(draft) => match judge.verdict {
    some(:par(par, _, _)) => :made(draft, par)
    some(_) => :listed(@landing)
    none => none
  }
  :workshop(_) => none
  :nothing | :unreadable => :listed(@landing)
}

pub live is_bad_address = address.requested is :unreadable
  or (address.requested is :candidate(_) and @source is some(:listed(_)))

pub var puzzle = puzzles.all[0]
pub var pops = 0
pub var last_turn = List<Event>()

// The pop that the player is pointing at, but hasn't made, and what they're pointing with.
pub var aim: Pop? = none
pub var aimer: Aimer? = none

// The foam at the end of the latest turn, which the scene may still be catching up with.
pub var foam = foam_of(puzzles.all[0].plan)

// A sketch holds its foam, so Undo brings back the very picture that the player left.
var history = undo.History<Sketch>.new()

pub live phase: Phase = if scene.act_out.running {
  :trading
} else if @puzzle.goal.is_met_by(@foam) {
  :won
} else if @puzzle.goal.is_lost_in(@foam) {
  :lost
} else {
  :choosing
}

// A lost foam can still be popped, for the pleasure of it.
pub live is_ready = @phase is :choosing | :lost

// The last game's count of pops lingers while there's no puzzle to play.
pub live has_begun = @source is not none and @pops > 0

// Once a turn has been acted out, the player sees the very foam that the goal is judged on.
tested claim if @source is not none and not scene.act_out.running { scene.drawing.foam == @foam }

task follow_address {
  restart on @source

  chosen = @source else return
  @puzzle = chosen.puzzle()
  start_over()
}

pub fn aim_at(choice: Pop?, means: Aimer) {
  if not @is_ready { return }
  @aim = choice
  @aimer = means
}

pub fn drop_aim() {
  @aim = none
  @aimer = none
}

pub fn pop(choice: Pop) {
  if not @is_ready or not can_pop(@foam, choice) { return }

  @history.record(scene.drawing)
  @pops += 1
  drop_aim()
  hints.forget()

  @last_turn = play(edit @foam, choice)
  is_win = @puzzle.goal.is_met_by(@foam)
  if is_win and @source is some(:listed(_)) { progress.record(@puzzle.title, @pops) }
  scene.act_out(@last_turn, is_win)
}

pub fn ask_for_hint() {
  drop_aim()
  if @phase == :choosing { hints.think(@foam, @puzzle, @pops) }
}

pub fn take_back() {
  var drawing = scene.drawing
  if @history.undo(edit drawing) { resume(drawing, @pops - 1) }
}

pub fn start_over() {
  @history.clear()
  match @source {
    some(:made(draft, _)) => resume(Sketch.made(draft.foam), 0)
    else => resume(Sketch(foam_of(@puzzle.plan)), 0)
  }
}

fn resume(take drawing: Sketch, pops_so_far: Int) {
  @foam = drawing.foam
  @pops = pops_so_far
  @last_turn = []
  drop_aim()
  hints.forget()
  scene.show(drawing)
}
