// Carving and shaping with the keys, and the shortcuts.
import widgets/shortcuts { Command }
import ./chisel
import ./controls
import ./game
import ./hand
import ./rules/grid { Spot }
import ./rules/stroke { Aim, Side, Tool }
import ./workbench { ShapeTool }

pub type Action =
  | choose_carving(Tool)
  | choose_shaping(ShapeTool)
  | step_back
  | step_forward
  | cancel

const common_commands: List<Command<Action>> = [
  Command { id: :step_back, label: "Undo", keys: "mod+z" },
  Command { id: :step_forward, label: "Redo", keys: "mod+shift+z" },
  Command { id: :cancel, label: "Cancel a drag", keys: "escape" },
]

// The numbers choose among the tools that are showing, in the toolbar's order.
pub const carving_commands: List<Command<Action>> = Tool.all.map(tool => Command {
  id: Action.choose_carving(tool),
  label: tool.label,
  keys: "{Int(tool) + 1}",
}) + common_commands

const shaping_commands: List<Command<Action>> = ShapeTool.all.map(tool => Command {
  id: Action.choose_shaping(tool),
  label: tool.label,
  keys: "{Int(tool) + 1}",
}) + common_commands

var listener = shortcuts.Listener()

pub fn press_anywhere(event: KeyEvent) {
  commands = if game.is_shaping { shaping_commands } else { carving_commands }
  chosen = @listener.press(event, commands) else return
  match chosen {
    :choose_carving(tool) => chisel.choose_tool(tool)
    :choose_shaping(tool) => workbench.choose_tool(tool)
    :step_back => game.step_back()
    :step_forward => game.step_forward()
    :cancel => controls.cancel()
  }
}

pub fn press_on_slope(event: KeyEvent) {
  if hand.is_dragging or event.alt or event.ctrl or event.meta { return }
  match event.key {
    "ArrowUp" => move_aim(-1, 0)
    "ArrowDown" => move_aim(1, 0)
    "ArrowLeft" => move_aim(0, -1)
    "ArrowRight" => move_aim(0, 1)
    "Enter" | " " => if not event.repeat {
      hand.begin_stroke()
      controls.finish_stroke()
    }
    else => return
  }

  event.prevent_default()
}

// A spillway turns to face a sideways arrow before it moves that way.
fn move_aim(down: Int, right: Int) {
  aim = hand.aim else return hand.point_at(Aim { spot: Spot(3, 4), side: :right })
  side: Side = if right == 0 { aim.side } else if right < 0 { :left } else { :right }
  only_turns = not game.is_shaping and chisel.tool == :spillway and side != aim.side
  spot = if only_turns { aim.spot } else { aim.spot.moved(down, right) else aim.spot }
  hand.point_at(Aim { spot, side })
}
