// The tray at the bottom of the window.
import ./hand { Tool }
import ./stage

live hint = match stage.world.hand.tool {
  :color(_) => "Tap among the {stage.color_name} dots to call a cord of that color there."
  :stone(kind) => "Tap below the loose ends to drop a {kind.name}, or on one to pick it up."
}

pub view Toolbar() {
  <div class="toolbar">
    if stage.world.phase != :plaiting {
      <button class="primary" on.click={stage.hang_another()}>"Hang another"</button>
    } else if not stage.world.camera.is_following() {
      <button class="primary" on.click={stage.go_back()}>"Back to the plaiting"</button>
    } else {
      <p class="hint">{@hint}</p>
    }
    <div class="tray">
      <div role="group" aria-label="Ask for a color">
        for dye, color in stage.world.palette().colors key dye {
          <ToolButton
            tool={:color(dye)}
            class="swatch"
            aria-label={color.name}
            style.background-color="rgb({color.hex >> 16} {(color.hex >> 8) & 255} {color.hex & 255})"
          />
        }
      </div>
      <div role="group" aria-label="Place a stone">
        <ToolButton tool={:stone(:pebble)} class="pebble" aria-label="Pebble" data-tip="Pebble"/>
        <ToolButton tool={:stone(:bead)} class="bead" aria-label="Bead" data-tip="Bead"/>
      </div>
    </div>
  </div>
}

view ToolButton(tool: Tool, ...button) {
  <button
    class="tool plain"
    aria-pressed={stage.world.hand.tool == tool}
    on.click={stage.choose(tool)}
    ...
  ></button>
}
