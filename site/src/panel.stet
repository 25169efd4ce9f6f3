// The panel in which a person threads a hanging of their own.
import fields
import extra/data_table
import widgets/dialog
import ./address
import ./bands { Bands, Brushes }
import ./cord { Dye }
import ./discarding
import ./origin { Origin }
import ./palette { PaletteNumber }
import ./pointer
import ./presses
import ./sketch { Limit, Sketch }
import ./stage
import ./swatch { Yarn }
import ./threading { Threading }
import ./wording
import ./world { World }

pub var is_open = false

pub fn open() {
  pointer.let_go()
  @is_open = true
}

fn close() { @is_open = false }

// Hangs a person's own cords. The panel stays open if they keep the old hanging instead.
action hang(palette: PaletteNumber, threading: Threading) {
  skip if running

  origin = Origin { seed: stage.world.origin.seed, palette, cords: :threaded(threading) }
  if not await discarding.offer(World.at(origin, stage.world.hand)) { return }
  close()
  address.rewrite(stage.world)
}

pub view Panel() {
  var sketch = Sketch(stage.world.origin, stage.world.hanging.cloth.hung)
  var brush: Dye = if stage.world.hand.tool is :color(dye) { dye } else { 0 }
  live colors = palette.all[@sketch.palette]
  live limit = broken_limit(@sketch)

  fn hang_sketch() {
    hang(@sketch.palette, @sketch.threading() catch _ { return })
  }

  fn choose_by_key(event: KeyEvent) {
    if event.in_text_field or event.ctrl or event.meta or event.alt { return }
    number = event.key.to_int() else return
    @brush = Dye.of(number - 1) else return
  }

  // A click outside mustn't lose the edits.
  <dialog.AlertDialog
    class="panel"
    role="dialog"
    aria-label="Thread my own"
    on.close={close()}
    on.keydown={
      presses.ignore_held_escape(event)
      choose_by_key(event)
    }
  >
    <header>
      <h2>"Thread my own"</h2>
      <p class="muted">
        "{@sketch.cord_count().with_noun("cord", "cords")} in {@sketch.strips.size.with_noun("band", "bands")}"
      </p>
    </header>
    <div class="body" style.--ground="{swatch.css_color(@colors.ground)}">
      <section>
        <fieldset class="palettes">
          <legend>"Palette"</legend>
          for number, choice in palette.all key number {
            <label>
              <input
                type="radio"
                name="palette"
                checked={@sketch.palette == number}
                autofocus={@sketch.palette == number}
                on.change={@sketch.palette = number}
              />
              {choice.name}
              <span class="sample">
                for color in choice.colors key color.name { <Yarn color={color}/> }
              </span>
            </label>
          }
        </fieldset>
        <p class="muted">
          "Choose a color, and tap the cords or drag along them. The bands hang from left to right in this order."
          <span class="by-keys">
            " Keys 1 to 6 choose a color, the arrows choose a cord, and Space colors it."
          </span>
        </p>
        <Brushes colors={@colors.colors} brush={edit @brush}/>
        <Bands sketch={edit @sketch} brush={@brush}/>
      </section>
      <aside>
        <Preview sketch={@sketch}/>
        <label>
          <input type="checkbox" role="switch" checked={edit @sketch.is_strewn}/>
          "Strew stones"
        </label>
        <CuttingList sketch={@sketch}/>
      </aside>
    </div>
    <footer>
      <p role="status">
        if @limit is some(limit) { {wording.explain_limit(limit, @sketch)} }
      </p>
      <button on.click={close()}>"Cancel"</button>
      <button class="primary" disabled={@limit is not none} on.click={hang_sketch()}>
        "Hang it"
      </button>
    </footer>
  </dialog.AlertDialog>
}

fn broken_limit(sketch: Sketch) -> Limit? {
  _ = sketch.threading() catch limit { return limit }
  none
}

// All the bands on the bar, with their lengths to scale.
view Preview(sketch: Sketch) {
  <div class="preview" aria-hidden="true">
    for strip in sketch.strips {
      <div
        style.flex-grow="{strip.dyes().size}"
        style.max-width="{strip.dyes().size * 4}px"
        style.height="{(strip.valid_length() else 0) * 100 / threading.longest}%"
      >
        for k, dye in strip.dyes() key k { <Yarn color={palette.all[sketch.palette].colors[dye]}/> }
      </div>
    }
  </div>
}

data Line { color: Text, dye: Int, cords: Int, rows: Int? }
Line is fields.Fields

view CuttingList(sketch: Sketch) {
  live colors = palette.all[sketch.palette].colors
  live lines = sketch.cutting_list().map(cut => Line {
    color: @colors[cut.dye].name,
    dye: cut.dye,
    cords: cut.cords,
    rows: cut.rows,
  })

  live columns = [
    data_table.column("color", "Color", sortable: false),
    data_table.column("cords", "Cords", sortable: false),
    data_table.column("rows", "Total rows", sortable: false),
  ]
  live table = data_table.table(@lines, line => line.color, @columns)

  <h3>"Cutting list"</h3>
  <data_table.Table
    class="cuts"
    tabindex="0"
    table={@table}
    label="Cutting list"
    empty="No cords."
    cards={false}
  >
    view cell(line, field) {
      match field {
        "color" => {
          <Yarn color={@colors[line.dye]}/>
          {line.color}
        }
        "cords" => "{line.cords.with_commas()}"
        else => if line.rows is some(rows) { {rows.with_commas()} } else { "–" }
      }
    }
  </data_table.Table>
}
