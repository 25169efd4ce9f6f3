// Draws a frame, from the linen up. All that's kept on the GPU is here, and can be made again from
// the world.
import browser
import graphics as g
import shading { Vec2 }
import ../world { World }
import ./fabric { Fabric }
import ./light { Scene }
import ./linen
import ./yarn

pub type Painter { mesh: g.Mesh<Vec2>, fabric: Fabric }

pub fn Painter.new() -> Painter { Painter { mesh: yarn.mesh(), fabric: Fabric() } }

pub fn Painter.draw(edit self, world: World, canvas: HTMLCanvasElement) {
  @fabric.catch_up(world.hanging.cloth, world.palette())

  var frame = g.Frame.new(canvas)
  camera = world.camera.shown()
  scene = Scene { camera, pixel: camera.size.y / F32(frame.height), time: F32(world.time) }

  // Shadows are soft, so a small picture of them is enough.
  (width, height) = (frame.width.ceil_div(3), frame.height.ceil_div(3))
  shadows = frame.render_to_texture(
    width,
    height,
    shading.transparent,
    format: :r16_float,
    (edit pass) => {
      pass.camera = camera
      @fabric.each_shown(scene, strip => yarn.cast_shadows(edit pass, strip))
    },
  )

  frame.render_to_screen(shading.black, (edit pass) => {
    pass.camera = camera
    linen.draw(edit pass, shading.srgb(world.palette().ground), shadows, scene)
    @fabric.each_shown(scene, strip => yarn.draw(edit pass, @mesh, strip, scene))
  })
}
