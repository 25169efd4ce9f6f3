// The tray at the bottom of the window.
import icons { Icon }
import ./address
import ./discarding
import ./hand { Tool }
import ./panel
import ./stage
import ./swatch
import ./wording
import ./world { Pace }

live hint = wording.hint(stage.world.hand.tool, stage.color_name, stage.world.hanging)

pub view Toolbar() {
  <div class="toolbar">
    // This comes and goes with the focus, so it's on top, where it moves nothing else.
    <p class="hint keys">"Aim with W, A, S and D, and press Enter to tap."</p>
    if stage.world.is_waiting {
      <button class="primary plait-on" on.click={stage.toggle(:paused)}>"Plait on"</button>
    }
    if stage.world.phase != :plaiting {
      <button class="primary" on.click={discarding.start_over()}>"Hang another"</button>
    } else if not stage.world.camera.is_following() {
      <button class="primary" on.click={stage.go_back()}>"Back to the plaiting"</button>
    } else {
      <p class="hint">{@hint}</p>
    }
    <div class="tray">
      <div role="group" aria-label="Ask for a color">
        for dye, color in stage.world.palette().colors key dye {
          <ToolButton
            tool={:color(dye)}
            class="swatch"
            aria-label={color.name}
            data-tip="Ask for {color.name}"
            data-tip-keys="{dye + 1}"
            style.background-color="{swatch.css_color(color.hex)}"
          />
        }
      </div>
      <div role="group" aria-label="Place a stone">
        <ToolButton
          tool={:stone(:pebble)}
          class="pebble"
          aria-label="Pebble"
          data-tip="Pebble"
          data-tip-keys="P"
        />
        <ToolButton
          tool={:stone(:bead)}
          class="bead"
          aria-label="Bead"
          data-tip="Bead"
          data-tip-keys="B"
        />
      </div>
      <div role="group" aria-label="Plaiting">
        <button
          id="undo"
          class="icon ghost"
          aria-label="Undo"
          data-tip="Undo"
          data-tip-keys="Z"
          disabled={not stage.world.can_undo()}
          on.click={stage.undo()}
        >
          <Icon name={icons.undo_2}/>
        </button>
        <PaceButton pace={:paused} label="Pause" data-tip-keys="K">
          <Icon name={icons.pause}/>
        </PaceButton>
        <PaceButton pace={:hurried} label="Hurry" data-tip-keys="F">
          <Icon name={icons.fast_forward}/>
        </PaceButton>
        <button
          class="icon ghost"
          aria-label="New hanging"
          data-tip="New hanging"
          data-tip-keys="Shift+N"
          on.click={discarding.start_over()}
        >
          <Icon name={icons.rotate_ccw}/>
        </button>
        <button
          class="icon ghost"
          aria-label="Thread my own"
          data-tip="Thread my own"
          data-tip-keys="T"
          on.click={panel.open()}
        >
          <Icon name={icons.spool}/>
        </button>
        <button
          class="icon ghost"
          aria-label="Copy link"
          data-tip="Copy link"
          on.click={address.copy_link(stage.world.record())}
        >
          <Icon name={icons.link}/>
        </button>
      </div>
    </div>
  </div>
}

view ToolButton(tool: Tool, ...button) {
  <button
    class="tool plain"
    aria-pressed={stage.world.hand.tool == tool}
    on.click={stage.choose(tool)}
    ...
  ></button>
}

view PaceButton(pace: Pace, label: Str, children: view(), ...button) {
  <button
    class="icon ghost"
    aria-label={label}
    data-tip={label}
    aria-pressed={stage.world.pace == pace}
    on.click={stage.toggle(pace)}
    ...
  >
    children()
  </button>
}
