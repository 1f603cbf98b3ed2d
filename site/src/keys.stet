// The keyboard's commands.
import widgets/shortcuts { Command }
import ./aiming { pop_after, pop_beyond }
import ./game
import ./point { Point }
import ./scene
import ./turn { Pop }

pub type Action = left | right | up | down | next_film | drop_aim | undo | start_over | hint

pub const commands: List<Command<Action>> = [
  Command { id: :left, label: "Aim left", keys: "left" },
  Command { id: :right, label: "Aim right", keys: "right" },
  Command { id: :up, label: "Aim up", keys: "up" },
  Command { id: :down, label: "Aim down", keys: "down" },
  Command { id: :next_film, label: "Aim at each film in turn", keys: "n" },
  Command { id: :drop_aim, label: "Stop aiming", keys: "escape" },
  Command { id: :undo, label: "Undo", keys: "z" },
  Command { id: :start_over, label: "Restart", keys: "r" },
  Command { id: :hint, label: "Hint", keys: "h" },
]

var listener = shortcuts.Listener()

pub fn press(event: KeyEvent) {
  chosen = @listener.press(event, commands) else return
  match chosen {
    :left => move_aim(Point { x: -1.0 })
    :right => move_aim(Point { x: 1.0 })
    :up => move_aim(Point { y: -1.0 })
    :down => move_aim(Point { y: 1.0 })
    :next_film => aim_at(pop_after(scene.drawing, game.aim))
    :drop_aim => game.drop_aim()
    :undo => game.take_back()
    :start_over => game.start_over()
    :hint => game.ask_for_hint()
  }
}

fn move_aim(heading: Point) { aim_at(pop_beyond(scene.drawing, game.aim, heading)) }

// The focus goes to the films, so that Enter pops one and doesn't press some button.
fn aim_at(choice: Pop?) {
  game.aim_at(choice, :keys)
  Window.focus("films")
}
