// The tray of colors at the bottom of the window.
import ./stage

pub view Toolbar() {
  <div class="toolbar">
    <p class="hint">"Tap below the loose ends to ask for {stage.color_name}."</p>
    <div class="tray">
      <div role="group" aria-label="Ask for a color">
        for dye, color in stage.world.palette().colors key dye {
          <button
            class="swatch plain"
            aria-label={color.name}
            aria-pressed={stage.world.dye == dye}
            style.background-color="rgb({color.hex >> 16} {(color.hex >> 8) & 255} {color.hex & 255})"
            on.click={stage.choose(dye)}
          ></button>
        }
      </div>
    </div>
  </div>
}
