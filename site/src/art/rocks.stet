// Draws pebbles and beads.
import gpu
import graphics as g
import shading {
  Quad, Rgb, Rgba, Vec2, Vec3, black, cos, direction, gray, noise, smoothstep, srgb, vec2, white,
}
import ../palette { Palette }
import ../stones { Stone }
import ../world { World }
import ./light { Scene }

// `grain` is from 0.0 to 1.0. It settles a stone's shape and markings.
pub data Rock { at: Vec2, radius: F32, grain: F32, color: Rgb, is_bead: Bool, opacity: F32 = 1.0 }

const pebble_colors: [u32; 6] = [0x9aa0a6, 0xc9bfae, 0x77808c, 0xb79c88, 0xdcd7cc, 0x8c9a90]

// The stones on the wall, and a faint one where a click would drop the next.
pub fn of(world: World) -> List<Rock> {
  var rocks = world.hanging.draft.stones().map(stone => Rock(stone, world.palette()))
  if world.preview() is some(:drop(stone)) {
    rocks.push(Rock { ..Rock(stone, world.palette()), opacity: 0.3 })
  }

  rocks
}

fn Rock.new(stone: Stone, palette: Palette) -> Rock {
  is_bead = stone.kind == :bead
  shade = Int(stone.grain) % 6
  Rock {
    at: vec2(F32(stone.x), F32(stone.y)),
    radius: F32(stone.radius),
    grain: shading.random(stone.grain),
    color: if is_bead { palette.rgb(shade) } else { srgb(pebble_colors[shade]) },
    is_bead,
  }
}

pub fn draw(edit pass: g.RenderPass, rocks: gpu.Buffer<Rock>, scene: Scene) {
  pass.draw_quads(
    rocks,
    :alpha,
    rock => Quad.square(rock.at, rock.radius + 1.0),
    (pixel, rock) => {
      offset = (pixel.position_2d() - rock.at) / rock.radius
      on_ball = offset / rock.outline(offset)
      color = if rock.is_bead { rock.glass(on_ball) } else { rock.granite(on_ball, scene) }
      color.with_alpha(scene.coverage((on_ball.length() - 1.0) * rock.radius) * rock.opacity)
    },
  )
}

pub fn cast_shadows(edit pass: g.RenderPass, rocks: gpu.Buffer<Rock>) {
  pass.draw_quads(
    rocks,
    :add,
    rock => Quad.square(rock.at + light.shadow_offset * (rock.radius * 0.3), rock.radius * 1.35),
    (pixel, rock) => {
      offset = (pixel.uv - 0.5) * 2.7
      white.with_alpha(smoothstep(1.35, 0.7, offset.length() / rock.outline(offset)) * rock.opacity)
    },
  )
}

// How far the edge is in this direction, as a share of the radius. A pebble is a worn oval.
fn Rock.outline(self, offset: Vec2) -> F32 {
  if @is_bead { return 1.0 }
  angle = offset.y.atan2(offset.x + 0.0001)
  oval = 1.0 + cos(2.0 * angle + 1.2 + @grain * 3.8)
  1.0 - oval * 0.07 - (1.0 + cos(3.0 * angle + @grain * 90.0)) * 0.025
}

// A speckled stone, with a vein or two of quartz that wrap around it.
fn Rock.granite(self, on_ball: Vec2, scene: Scene) -> Rgb {
  normal = light.dome(on_ball * 0.93)
  at = on_ball * (@radius * (1.3 - normal.z * 0.3)) + @at
  speckle = (noise(at * 2.6) + noise(at * 1.1) - 1.0) * scene.detail(0.9)
  cloud = noise(at * 0.16) - 0.5
  layer = on_ball.dot(direction(@grain * 40.0)) + normal.z * 0.45 + cloud * 0.16 - @grain * 0.9
  vein = smoothstep(0.05, 0.025, layer.abs()) + smoothstep(0.025, 0.0, (layer - 0.17).abs()) * 0.7
  color = (@color * (0.8 + speckle * 0.3 + cloud * 0.3)).mix(gray(0.85), vein * 0.8)
  light.matte(color, normal) * (0.45 + normal.z * 0.55) + light.glint(normal, 18.0) * 0.07
}

// A ball of glass, with a thread of white wound around it and a hole through it. Light that passes
// through the glass gathers on the side away from the lamp.
fn Rock.glass(self, on_ball: Vec2) -> Rgb {
  normal = light.dome(on_ball)
  latitude = normal.dot(Vec3.of(direction(@grain * 50.0) * 0.8, 0.6))
  thread = smoothstep(0.09, 0.04, ((latitude - 0.2).abs() - 0.22).abs())
  gathered = smoothstep(0.75, 0.0, (on_ball - light.shadow_offset * 0.62).length())
  body = @color.mix(white, thread * 0.55) * (0.12 + normal.z * 0.42 + gathered * 0.8)
  body.mix(black, smoothstep(0.95, 0.975, latitude) * 0.92)
    + white * smoothstep(0.24, 0.08, (on_ball + light.shadow_offset * 0.6).length())
}
