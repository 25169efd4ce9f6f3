// The title, and a running account of the cords.
import ./row
import ./stage

live plaiting = stage.world.hanging.front().cords.size
live ended = stage.world.hanging.cloth.hung.size - @plaiting
live bands = row.bands(stage.world.hanging.front().places).size

live flowers = stage.world.hanging.cloth.promises.count(
  request => request.row <= stage.world.hanging.front_row()
)

pub view Tally() {
  <header class="tally">
    <h1>"Braids That Branch"</h1>
    <ul>
      if @plaiting > 0 {
        <li>"{@plaiting.with_noun("cord", "cords")} in {@bands.with_noun("band", "bands")}"</li>
      }
      if @ended > 0 { <li>"{@ended} used up"</li> }
      if @flowers > 0 { <li>{@flowers.with_noun("flower", "flowers")}</li> }
    </ul>
  </header>
}
