// Rings of light, which mark the spots that have been promised and answer each tap.
import gpu
import graphics as g
import math
import shading { Quad, Rgb, Vec2, exp, gray, sin, vec2 }
import ../wall
import ../world { World, ripple_seconds }
import ./light { Scene }

// `dot` is the radius of a spot in the middle.
pub data Ring { at: Vec2, radius: F32, color: Rgb, opacity: F32 = 1.0, dot: F32 = 0.0 }

pub fn of(world: World) -> List<Ring> {
  var rings = List<Ring>()
  for request in world.hanging.cloth.promises {
    if wall.y_of(request.row) <= world.front() - 2.0 { continue }
    rings.push(Ring {
      at: vec2(F32(request.x), F32(wall.y_of(request.row))),
      radius: 3.8 + 0.3 * sin(F32((world.time * 3.0 + request.x) % math.tau)),
      color: world.palette().rgb(request.dye),
      dot: 1.4,
    })
  }

  if world.preview() is some(deed) and deed is not :drop(_) {
    (x, y, radius) = deed.circle()
    color = if deed is :ask(request) { world.palette().rgb(request.dye) } else { gray(0.9) }
    rings.push(Ring { at: vec2(F32(x), F32(y)), radius: F32(radius) + 0.5, color, opacity: 0.4 })
  }

  for ripple in world.ripples {
    fading = 1.0 - F32(ripple.age / ripple_seconds)
    spread = if ripple.is_refusal { fading * 7.0 } else { (1.0 - fading * fading) * 12.0 }
    rings.push(Ring {
      at: vec2(F32(ripple.x), F32(ripple.y)),
      radius: F32(ripple.radius) + spread,
      color: gray(if ripple.is_refusal { 0.35 } else { 0.9 }),
      opacity: fading,
    })
  }

  rings
}

pub fn draw(edit pass: g.RenderPass, rings: gpu.Buffer<Ring>, scene: Scene) {
  pass.draw_quads(
    rings,
    :alpha,
    ring => Quad.square(ring.at, ring.radius + 5.0),
    (pixel, ring) => {
      reach = (pixel.position_2d() - ring.at).length()
      outside = (reach - ring.radius).abs() - 0.35
      solid =
        max(scene.coverage(outside), scene.coverage(reach - ring.dot) * shading.step(0.1, ring.dot))
      glow = exp(outside * -1.1) * 0.2
      ring.color.with_alpha(max(solid, min(glow, 1.0)) * ring.opacity)
    },
  )
}
