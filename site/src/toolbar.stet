import icons { Icon }
import ./game
import ./rules/stroke { Tool }
import ./words { tool_label }

table tool_drawing(tool: Tool) -> Literal {
  :pool     => "M2 9a10 4 0 1 0 20 0a10 4 0 1 0-20 0c0 7 4 10 10 10s10-3 10-10M9 9h6"
  :spillway => "M3 4c1 8 11 7 12 16M9 4c1 6 11 5 12 16"
  :fall     => "M3 4h4v12M21 4h-4v12M12 5v9M4 20q2-3 4 0q2-3 4 0q2-3 4 0q2-3 4 0"
  :fill     => "M2 20c4 0 5-8 10-8s6 8 10 8zM7 7v1M12 3v1M17 7v1"
}

// A finger leaves its aim behind, which would keep the new tool's hint from showing.
fn pick_up(tool: Tool) {
  game.choose_tool(tool)
  game.point_at(none)
}

pub view Toolbar() {
  <div class="toolbar" role="group" aria-label="Tools">
    for tool in Tool.all {
      <button class="tool ghost" aria-pressed={game.tool == tool} on.click={pick_up(tool)}>
        <svg viewBox="0 0 24 24" aria-hidden="true"><path d={tool_drawing(tool)}/></svg>
        {tool_label(tool)}
      </button>
    }
    <button
      class="icon ghost"
      aria-label="Undo"
      data-tip="Undo"
      disabled={not game.can_undo}
      on.click={game.step_back()}
    >
      <Icon name={icons.undo_2}/>
    </button>
    <button
      class="icon ghost"
      aria-label="Redo"
      data-tip="Redo"
      disabled={not game.can_redo}
      on.click={game.step_forward()}
    >
      <Icon name={icons.redo_2}/>
    </button>
    <button
      class="icon ghost"
      aria-label="Start over"
      data-tip="Start over"
      disabled={game.shown.is_empty()}
      on.click={game.start_over()}
    >
      <Icon name={icons.trash_2}/>
    </button>
  </div>
}
