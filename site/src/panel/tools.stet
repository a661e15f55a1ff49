// Choosing whether to build or to clear.
import icons { Icon }
import ../play { Tool }

fn icon_of(tool: Tool) -> icons.Drawing {
  match tool {
    :street => icons.route
    :house => icons.house
    :clear => icons.shovel
  }
}

pub view Tools() {
  <div class="tools" role="group" aria-label="Tools">
    for tool in Tool.all {
      <button class="tool" aria-pressed={play.tool == tool} on.click={play.pick_tool(tool)}>
        <Icon name={icon_of(tool)}/>
        {tool.label}
      </button>
    }
    <button disabled={play.current.moves.is_empty()} on.click={play.undo()}>
      <Icon name={icons.undo_2}/>"Undo"
    </button>
  </div>
}
