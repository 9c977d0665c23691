import icons { Icon }
import ./chisel
import ./game
import ./hand
import ./rules/stroke { Tool }
import ./showing
import ./workbench { ShapeTool }

table tool_drawing(tool: Tool) -> Literal {
  :pool     => "M2 9a10 4 0 1 0 20 0a10 4 0 1 0-20 0c0 7 4 10 10 10s10-3 10-10M9 9h6"
  :spillway => "M3 4c1 8 11 7 12 16M9 4c1 6 11 5 12 16"
  :fall     => "M3 4h4v12M21 4h-4v12M12 5v9M4 20q2-3 4 0q2-3 4 0q2-3 4 0q2-3 4 0"
  :fill     => "M2 20c4 0 5-8 10-8s6 8 10 8zM7 7v1M12 3v1M17 7v1"
}

table shape_tool_drawing(tool: ShapeTool) -> Literal {
  :spring => "M3 17a9 3.5 0 1 0 18 0a9 3.5 0 1 0-18 0M8 10q-2-2 0-3.5t0-3.5M12 10q-2-2 0-3.5t0-3.5M16 10q-2-2 0-3.5t0-3.5"
  :monkey => "M4.5 12a7.5 8 0 1 0 15 0a7.5 8 0 1 0-15 0M4.5 9q-5 3 0 6M19.5 9q5 3 0 6M9.5 10.5v.5M14.5 10.5v.5M9.5 15q2.5 2 5 0"
  :change => "M3 7h9M18 7h3M12 7a3 3 0 1 0 6 0a3 3 0 1 0-6 0M3 17h3M12 17h9M6 17a3 3 0 1 0 6 0a3 3 0 1 0-6 0"
  :crag   => "M2 20l2-7l4-3l2-6l6 1l3 7l3 8zM8 10l3 2l2-2l3 2l2-2"
  :move   => "M12 3v18M3 12h18M9 6l3-3l3 3M9 18l3 3l3-3M6 9l-3 3l3 3M18 9l3 3l-3 3"
  :remove => "M5 5l14 14M19 5L5 19"
}

const mirror_drawing: Literal = "M12 3v2M12 8.5v2M12 13.5v2M12 19v2M8.5 6v12h-6zM15.5 6v12h6z"

// A finger leaves its aim behind, which would keep the new tool's hint from showing.
fn choose_carving_tool(tool: Tool) {
  chisel.choose_tool(tool)
  hand.point_at(none)
}

fn choose_shaping_tool(tool: ShapeTool) {
  workbench.choose_tool(tool)
  hand.point_at(none)
}

view ToolButton(label: Str, drawing: Literal, ...button) {
  <button class="tool ghost" ...>
    <svg viewBox="0 0 24 24" aria-hidden="true"><path d={drawing}/></svg>
    {label}
  </button>
}

pub view Toolbar() {
  <div class="toolbar" class.shaping={game.is_shaping} role="group" aria-label="Tools">
    if game.is_shaping {
      for tool in ShapeTool.all {
        <ToolButton
          label={tool.label}
          drawing={shape_tool_drawing(tool)}
          aria-pressed={workbench.tool == tool}
          on.click={choose_shaping_tool(tool)}
        />
      }

      <ToolButton label="Mirror" drawing={mirror_drawing} on.click={workbench.mirror()}/>
    } else {
      for tool in Tool.all {
        <ToolButton
          label={tool.label}
          drawing={tool_drawing(tool)}
          aria-pressed={chisel.tool == tool}
          on.click={choose_carving_tool(tool)}
        />
      }
    }
    <button
      class="icon ghost"
      aria-label="Undo"
      data-tip="Undo"
      disabled={not game.can_undo}
      on.click={game.step_back()}
    >
      <Icon name={icons.undo_2}/>
    </button>
    <button
      class="icon ghost"
      aria-label="Redo"
      data-tip="Redo"
      disabled={not game.can_redo}
      on.click={game.step_forward()}
    >
      <Icon name={icons.redo_2}/>
    </button>
    if not game.is_shaping {
      <button
        class="icon ghost"
        aria-label="Start over"
        data-tip="Start over"
        disabled={showing.carvings.is_empty()}
        on.click={chisel.start_over()}
      >
        <Icon name={icons.trash_2}/>
      </button>
    }
  </div>
}
