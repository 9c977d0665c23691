// Carving and shaping with the keys, and the shortcuts.
import widgets/shortcuts { Command }
import ./chisel
import ./controls
import ./game
import ./hand
import ./rules/grid { Spot }
import ./rules/stroke { Aim, Side, Tool }
import ./workbench { ShapeTool }

pub type Action = choose(Tool) | choose_shaping(ShapeTool) | step_back | step_forward | cancel

pub const commands: List<Command<Action>> = [
  Command { id: :choose(:pool), label: "Pool", keys: "1" },
  Command { id: :choose(:spillway), label: "Spillway", keys: "2" },
  Command { id: :choose(:fall), label: "Fall", keys: "3" },
  Command { id: :choose(:fill), label: "Fill in", keys: "4" },
  Command { id: :step_back, label: "Undo", keys: "mod+z" },
  Command { id: :step_forward, label: "Redo", keys: "mod+shift+z" },
  Command { id: :cancel, label: "Cancel a drag", keys: "escape" },
]

// While shaping, the numbers choose among its tools instead.
const shaping_commands: List<Command<Action>> = ShapeTool.all.map(tool => Command {
  id: Action.choose_shaping(tool),
  label: tool.label,
  keys: "{Int(tool) + 1}",
}) + commands.filter(command => command.id is not :choose(_))

var listener = shortcuts.Listener()

pub fn press_anywhere(event: KeyEvent) {
  chosen =
    @listener.press(event, if game.is_shaping { shaping_commands } else { commands }) else return
  match chosen {
    :choose(tool) => chisel.choose_tool(tool)
    :choose_shaping(tool) => workbench.choose_tool(tool)
    :step_back => game.step_back()
    :step_forward => game.step_forward()
    :cancel => controls.cancel()
  }
}

pub fn press_on_slope(event: KeyEvent) {
  if hand.is_dragging or event.alt or event.ctrl or event.meta { return }
  match event.key {
    "ArrowUp" => move_aim(-1, 0)
    "ArrowDown" => move_aim(1, 0)
    "ArrowLeft" => move_aim(0, -1)
    "ArrowRight" => move_aim(0, 1)
    "Enter" | " " => if not event.repeat {
      hand.begin_stroke()
      controls.finish_stroke()
    }
    else => return
  }

  event.prevent_default()
}

// A spillway turns to face a sideways arrow before it moves that way.
fn move_aim(down: Int, right: Int) {
  aim = hand.aim else return hand.point_at(Aim { spot: Spot(3, 4), side: :right })
  side: Side = if right == 0 { aim.side } else if right < 0 { :left } else { :right }
  only_turns = not game.is_shaping and chisel.tool == :spillway and side != aim.side
  spot = if only_turns { aim.spot } else { aim.spot.moved(down, right) else aim.spot }
  hand.point_at(Aim { spot, side })
}
