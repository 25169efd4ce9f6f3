// The panel's bands, and all that can be done to one.
import icons { Icon }
import page
import extra/sortable { Sortable }
import widgets/list_keys
import ./cord { Dye }
import ./palette { Color }
import ./presses
import ./sketch { Sketch, Strip }
import ./swatch { Yarn }
import ./threading

// A finger that has moved this many pixels sideways is coloring, and not scrolling.
const least_stroke = 6.0

// Chooses the color that a tap gives a cord.
pub view Brushes(colors: List<Color>, edit brush: Dye) {
  <div class="brushes" role="group" aria-label="Color the cords with">
    for dye, color in colors key dye {
      <button
        class="plain"
        aria-label="Color with {color.name}"
        aria-pressed={@brush == dye}
        aria-keyshortcuts="{dye + 1}"
        on.click={@brush = dye}
      >
        <Yarn color={color}/>
        {color.name}
      </button>
    }
  </div>
}

pub view Bands(edit sketch: Sketch, brush: Dye) {
  live ids = @sketch.strips.map(strip => strip.id)

  // The focus goes to the band that takes its place, so that the keys carry on from there.
  fn remove(position: Size) {
    _ = @sketch.strips.remove(position)
    next = @ids.get(position) else @ids.last() else return
    Window.focus("remove-{next}")
  }

  <Sortable
    class="bands"
    label="Bands"
    items={@ids}
    id={id => id}
    name={id => "Band {(@ids.find(id) else 0) + 1}"}
    by_handle_only
    on.move={value.apply(edit @sketch.strips, strip => strip.id)}
  >
    view row(id) {
      position = @ids.find(id) else return
      <Band
        strip={edit @sketch.strips[position]}
        number={position + 1}
        colors={palette.all[@sketch.palette].colors}
        brush={brush}
        on.duplicate={@sketch.duplicate(position)}
        on.remove={remove(position)}
      />
    }
  </Sortable>
  if @ids.is_empty() {
    <button autofocus on.click={@sketch.add(brush)}>"Add a band"</button>
  }
}

// `number` counts the bands from 1.
view Band(
  edit strip: Strip,
  number: Int,
  colors: List<Color>,
  brush: Dye,
  on.duplicate,
  on.remove,
) {
  <div class="controls">
    <h3>"Band {number}"</h3>
    <div class="sizes">
      <label>
        <input
          type="number"
          inputmode="numeric"
          min={threading.narrowest}
          max={threading.widest}
          aria-label="Cords in band {number}"
          aria-invalid={@strip.valid_width() is none}
          value={edit @strip.width}
          on.change={@strip.settle()}
        />
        "cords"
      </label>
      <label>
        <input
          type="number"
          inputmode="numeric"
          min={threading.shortest}
          max={threading.longest}
          aria-label="Rows in band {number}"
          aria-invalid={@strip.valid_length() is none}
          value={edit @strip.length}
        />
        "rows"
      </label>
    </div>
    <div class="deeds">
      <button class="ghost small" aria-label="Mirror band {number}" on.click={@strip.mirror()}>
        <Icon name={icons.flip_horizontal}/>
        "Mirror"
      </button>
      <button class="ghost small" aria-label="Copy band {number}" on.click={on.duplicate()}>
        <Icon name={icons.copy_plus}/>
        "Copy"
      </button>
      <button
        id="remove-{@strip.id}"
        class="ghost small"
        aria-label="Remove band {number}"
        on.click={on.remove()}
      >
        <Icon name={icons.trash_2}/>
        "Remove"
      </button>
    </div>
  </div>
  <Cords strip={edit @strip} number={number} colors={colors} brush={brush}/>
}

// A pointer that's down on the cords. It was last at (x, y) in the window.
data Stroke { pointer: Int, x: F64, y: F64, is_coloring: Bool }

// One band's cords, which are one stop for Tab.
view Cords(edit strip: Strip, number: Int, colors: List<Color>, brush: Dye) {
  var focused = 0
  var stroke: Stroke? = none
  live dyes = @strip.dyes()
  live current = min(@focused, @dyes.size - 1)

  // Colors the cords that the pointer has passed, on its way to where it now is.
  fn sweep(from: F64, event: PointerEvent) {
    (left, right) = (min(from, event.client_x), max(from, event.client_x))
    for k in 0..@dyes.size {
      box = page.rect("#cord-{@strip.id}-{k}") else continue
      if left < box.x + box.width
          and box.x <= right
          and 0.0 <= event.client_y - box.y < box.height {
        @strip.color(k, brush)
      }
    }

    @stroke = Stroke { pointer: event.id, x: event.client_x, y: event.client_y, is_coloring: true }
  }

  fn press(event: PointerEvent) {
    if event.button != 0 or not presses.accept(event) { return }
    @stroke = Stroke { pointer: event.id, x: event.client_x, y: event.client_y, is_coloring: false }
    if not event.touch and not event.pen { sweep(event.client_x, event) }
  }

  fn drag(event: PointerEvent) {
    last = @stroke else return
    (across, down) = ((event.client_x - last.x).abs(), (event.client_y - last.y).abs())
    if last.pointer == event.id and (last.is_coloring or across > max(down, least_stroke)) {
      sweep(last.x, event)
    }
  }

  fn release(event: PointerEvent) {
    if @stroke is some(last) and last.pointer == event.id { sweep(last.x, event) }
    @stroke = none
  }

  fn move_focus(event: KeyEvent) {
    move = list_keys.move_for(event.key, :row) else return
    next = list_keys.item_after(move, @current, @dyes.size, :stop, _ => true) else return
    event.prevent_default()
    Window.focus("cord-{@strip.id}-{next}")
  }

  <div
    class="cords"
    role="toolbar"
    aria-label="Cords of band {number}"
    on.pointerdown={press(event)}
    on.pointermove={drag(event)}
    on.pointerup={release(event)}
    on.pointercancel={@stroke = none}
    on.keydown={move_focus(event)}
  >
    for k, dye in @dyes key k {
      <button
        id="cord-{@strip.id}-{k}"
        class="plain"
        tabindex={if k == @current { 0 } else { -1 }}
        aria-label="Band {number}, cord {k + 1} of {@dyes.size}, {colors[dye].name}"
        on.focus={@focused = k}
        on.click={@strip.color(k, brush)}
      >
        <Yarn color={colors[dye]}/>
      </button>
    }
  </div>
}
