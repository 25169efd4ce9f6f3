// The wooden bar, and the turn that each cord takes around it.
import gpu
import graphics as g
import shading { Quad, Rgb, noise, smoothstep, srgb, vec2, vec3, vec4, white }
import ../cloth { Cloth }
import ../palette { Palette }
import ../wall
import ./light { Scene }
import ./yarn { Piece }

const radius: F32 = 3.6
const middle = vec2(F32(wall.width) / 2.0, -radius)
const half_length = F32(wall.width) / 2.0 + 1.0

const oak: Rgb = srgb(0xc98f54)

pub fn draw(edit pass: g.RenderPass, scene: Scene) {
  pass.draw_quads(
    gpu.Buffer.of([middle]),
    :alpha,
    at => around(at),
    (pixel, at) => {
      offset = from_axis(pixel.position_2d() - at)
      normal = light.dome(offset / radius)
      grain =
        noise(pixel.position_2d() * vec2(0.03, 1.7)) + noise(pixel.position_2d() * vec2(0.2, 4.0))
      color = light.matte(oak * (0.5 + grain * 0.35), normal) + light.glint(normal, 20.0) * 0.15
      color.with_alpha(scene.coverage(offset.length() - radius))
    },
  )
}

pub fn cast_shadow(edit pass: g.RenderPass) {
  pass.draw_quads(
    gpu.Buffer.of([middle + light.shadow_offset * 3.5]),
    :add,
    at => around(at),
    (pixel, at) => white.with_alpha(
      smoothstep(radius + 2.5, radius - 2.0, from_axis(pixel.position_2d() - at).length())
    ),
  )
}

fn around(center: shading.Vec2) -> Quad {
  Quad.rectangle(center, vec2(half_length + radius + 3.0, radius + 3.0) * 2.0, 0.0)
}

fn from_axis(offset: shading.Vec2) -> shading.Vec2 {
  vec2(offset.x - offset.x.clamp(-half_length, half_length), offset.y)
}

// Each cord comes over the top of the bar, and down its front to the first row.
pub fn turns(cloth: Cloth, palette: Palette) -> List<Piece> {
  top = cloth.rows[0]
  var pieces = List<Piece>()
  for k, cord in top.cords {
    x = F32(top.places[k].x)
    for half, heights in [vec3(-2.0, 1.0, 1.6), vec3(1.0, 1.6, -2.6)] {
      pieces.push(Piece {
        xs: vec4(x, x, x, x),
        heights,
        top: F32(half - 2) * (radius + 0.3),
        span: radius + 0.3,
        radii: vec2(yarn.radius, yarn.radius) * 0.9,
        color: palette.rgb(cord.dye),
      })
    }
  }

  pieces
}
