// A flower opens wherever a promised cord has arrived.
import gpu
import graphics as g
import shading { Quad, Rgb, Rgba, Vec2, black, cos, saturate, sin, smoothstep, vec2, white }
import ../wall
import ../world { World }
import ./light { Scene }

const full_radius: F32 = 7.6

// A flower opens while the plaiting goes this much farther down.
const opening_distance = 9.0

pub data Flower { at: Vec2, radius: F32, turn: F32, color: Rgb }

pub fn of(world: World) -> List<Flower> {
  world.hanging.cloth.promises.filter_map(request => {
    y = wall.y_of(request.row)
    if world.front() <= y { return none }

    // It springs a little too wide, and settles.
    closed = 1.0 - saturate(F32((world.front() - y) / opening_distance))
    Flower {
      at: vec2(F32(request.x), F32(y)),
      radius: full_radius * max(1.0 - closed * closed * (closed * 3.0 - 2.0), 0.01),
      turn: F32(request.x) + closed * closed * 2.0,
      color: world.palette().rgb(request.dye),
    }
  })
}

pub fn draw(edit pass: g.RenderPass, flowers: gpu.Buffer<Flower>, scene: Scene) {
  // The braid is as bright as the flower, so it takes a deep shadow to set them apart.
  pass.draw_quads(
    flowers,
    :alpha,
    flower => Quad.square(flower.at + light.shadow_offset * 0.8, flower.radius * 1.5),
    (pixel, _) => black.with_alpha(smoothstep(0.5, 0.26, (pixel.uv - 0.5).length()) * 0.93),
  )
  pass.draw_quads(
    flowers,
    :alpha,
    flower => Quad.square(flower.at, flower.radius * 1.1),
    (pixel, flower) => flower.color_at((pixel.uv - 0.5) * 2.2, scene),
  )
}

// Two rings of satin-stitched petals, around a knot of pale thread.
fn Flower.color_at(self, offset: Vec2, scene: Scene) -> Rgba {
  (reach, angle) = (offset.length(), offset.y.atan2(offset.x + 0.0001) + @turn)
  outer = reach - (0.5 + 0.5 * cos(angle * 3.5).abs().pow(0.55))
  inner = reach - (0.3 + 0.32 * sin(angle * 3.5).abs().pow(0.55))

  stitches = 1.0 + sin(angle * 49.0) * 0.16 * scene.detail(0.9)
  lamp = 1.0 - offset.dot(light.shadow_offset) * 0.3
  back = @color * ((0.45 + 0.65 * smoothstep(0.0, 0.25, inner)) * stitches)
  edged = back.mix(@color.mix(white, 0.3), smoothstep(-0.13, -0.05, outer))
  front = @color.mix(white, smoothstep(-0.14, 0.0, inner) * 0.1) * ((0.45 + reach * 1.3) * stitches)
  heart = light.matte(shading.rgb(1.0, 0.8, 0.4), light.dome(offset / 0.2))

  edged
    .mix(front, scene.coverage(inner * @radius))
    .mix(heart, scene.coverage((reach - 0.2) * @radius))
    .times(shading.gray(lamp))
    .with_alpha(scene.coverage(outer * @radius))
}
