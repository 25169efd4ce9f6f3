// The page. It steps the world and draws it on each frame.
import browser
import gpu
import graphics
import ./art/painter { Painter }
import ./world { World }

// A hidden tab gets no frames, so the time between two of them is limited to this many seconds.
const longest_step = 0.25

var screen: HTMLCanvasElement? = none
var has_gpu: Bool? = none
var world = World(1)

// A browser may take its GPU away, as after a long sleep, and then have none for a while.
task find_gpu {
  loop {
    @has_gpu = await gpu.start()
    if @has_gpu == true {
      await gpu.lost()
      @has_gpu = none
    }

    await sleep(2s)
  }
}

task play {
  run while @has_gpu == true and @screen is some(canvas)

  var painter = Painter(@world)
  var last_frame = await Window.next_frame()
  loop {
    now = await Window.next_frame()
    graphics.resize_to_display(canvas)
    @world.camera.resize(F64(canvas.client_width), F64(canvas.client_height))
    @world.step(min((now - last_frame) / 1000.0, longest_step))
    last_frame = now
    painter.draw(@world, canvas)
  }
}

view Page() {
  <main>
    <canvas
      role="img"
      aria-label="Colored cords plait themselves down from a bar, and divide around pebbles and beads."
      on.mount={@screen = element}
    ></canvas>
    if @has_gpu == false { <p>"This page needs WebGPU."</p> }
  </main>
}
