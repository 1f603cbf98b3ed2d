// The keyboard's commands in the workshop.
import widgets/shortcuts { Command }
import ./aiming { Target, step_from }
import ./point { Point }
import ./scene
import ./workshop { Tool }

pub type Action = aim(heading: Point?) | let_go | tool(Tool) | add_air(Int) | undo

pub const commands: List<Command<Action>> = [
  Command { id: :tool(:air), label: "Set air", keys: "a" },
  Command { id: :tool(:split), label: "Split", keys: "s" },
  Command { id: :tool(:remove), label: "Remove", keys: "r" },
  Command { id: :tool(:goal), label: "Set the goal", keys: "g" },
  Command { id: :aim(Point { x: -1.0 }), label: "Aim left", keys: "left" },
  Command { id: :aim(Point { x: 1.0 }), label: "Aim right", keys: "right" },
  Command { id: :aim(Point { y: -1.0 }), label: "Aim up", keys: "up" },
  Command { id: :aim(Point { y: 1.0 }), label: "Aim down", keys: "down" },
  Command { id: :aim(none), label: "Aim at each in turn", keys: "n" },
  Command { id: :let_go, label: "Stop aiming or splitting", keys: "escape" },
  Command { id: :add_air(1), label: "One puff more", keys: "m" },
  Command { id: :add_air(-1), label: "One puff less", keys: "l" },
  Command { id: :undo, label: "Undo", keys: "z" },
]

var listener = shortcuts.Listener()

pub fn press(event: KeyEvent) {
  chosen = @listener.press(event, commands) else return
  match chosen {
    :aim(heading) => move_aim(heading)
    :let_go => workshop.let_go()
    :tool(tool) => workshop.pick_up(tool)
    :add_air(puffs) => workshop.add_air(puffs)
    :undo => workshop.take_back()
  }
}

fn move_aim(heading: Point?) {
  drawing = scene.drawing
  if workshop.tool is :split | :remove {
    offered = drawing.curves.filter(curve => workshop.sides_on_offer.has(curve.wall))
    targets = offered.map(curve => Target { id: curve.wall, at: curve.middle() })
    workshop.aim_at(step_from(targets, workshop.aim, heading))
  } else {
    targets = drawing.foam.bubbles().map(id => Target { id, at: drawing.shape_of(id).heart })
    if step_from(targets, workshop.bubble, heading) is some(name) { workshop.choose_bubble(name) }
  }

  // The focus goes to the foam, so that Enter chooses there and doesn't press some button.
  Window.focus("films")
}
