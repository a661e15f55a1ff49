// Choosing what to build.
import icons { Icon }
import ../play { Tool }

pub view Tools() {
  <div class="tools" role="group" aria-label="Tools">
    for tool in Tool.all {
      <button class="tool" aria-pressed={play.tool == tool} on.click={play.pick_tool(tool)}>
        <Icon name={if tool == :street { icons.route } else { icons.house }}/>
        {tool.label}
      </button>
    }
    <button disabled={play.current.moves.is_empty()} on.click={play.undo()}>
      <Icon name={icons.undo_2}/>"Undo"
    </button>
  </div>
}
