// Draws a frame, from the linen up. All that's kept on the GPU is here, and can be made again from
// the world.
import browser
import gpu
import graphics as g
import shading { Vec2, black, srgb, transparent }
import ../world { World }
import ./bar
import ./chalk { Chalk }
import ./fabric { Fabric }
import ./flowers
import ./fringe { Fringe }
import ./light { Scene }
import ./linen
import ./rings
import ./rocks
import ./tips
import ./yarn { Piece }

// `turns` are the parts of the cords that go around the bar.
pub type Painter {
  hanging_number: Size,
  mesh: g.Mesh<Vec2>,
  turns: gpu.Buffer<Piece>,
  fabric: Fabric,
  chalk: Chalk,
}

pub fn Painter.new(world: World) -> Painter {
  turns = gpu.Buffer.of(bar.turns(world.hanging.cloth, world.palette()))
  Painter {
    hanging_number: world.number,
    mesh: yarn.mesh(),
    turns,
    fabric: Fabric(),
    chalk: Chalk(world),
  }
}

pub fn Painter.draw(edit self, world: World, canvas: HTMLCanvasElement) {
  if @hanging_number != world.number { self = Painter(world) }
  @fabric.catch_up(world.hanging.cloth, world.palette())
  @chalk.catch_up(world)

  var frame = g.Frame.new(canvas)
  camera = world.camera.shown()
  scene = Scene { camera, pixel: camera.size.y / F32(frame.height), time: F32(world.time % 3600.0) }
  ground = srgb(world.palette().ground)
  stones = gpu.Buffer.of(rocks.of(world))
  fringe = Fringe(world, @fabric.rows)
  loose = gpu.Buffer.of(fringe.pieces)

  // Shadows are soft, so a small picture of them is enough.
  (width, height) = (frame.width.ceil_div(3), frame.height.ceil_div(3))
  shadows = frame.render_to_texture(width, height, transparent, format: :r16_float, (edit pass) => {
    pass.camera = camera
    bar.cast_shadow(edit pass)
    rocks.cast_shadows(edit pass, stones)
    @fabric.each_shown(scene, strip => yarn.cast_shadows(edit pass, strip))
    yarn.cast_shadows(edit pass, loose)
  })

  frame.render_to_screen(black, (edit pass) => {
    pass.camera = camera
    linen.draw(edit pass, ground, shadows, scene)
    @chalk.draw(edit pass, F32(world.front()), scene)
    bar.draw(edit pass, scene)
    rocks.draw(edit pass, stones, scene)
    yarn.draw(edit pass, @mesh, @turns, scene)
    @fabric.each_shown(scene, strip => yarn.draw(edit pass, @mesh, strip, scene))
    yarn.draw(edit pass, @mesh, loose, scene)
    tips.draw(edit pass, gpu.Buffer.of(@fabric.tips + fringe.tips), scene)
    flowers.draw(edit pass, gpu.Buffer.of(flowers.of(world)), scene)
    rings.draw(edit pass, gpu.Buffer.of(rings.of(world)), scene)

    veil = (ground * 0.5).with_alpha(F32(world.fade()))
    if veil.a > 0.0 { pass.fill_with_alpha(:alpha, _ => veil) }
  })
}
