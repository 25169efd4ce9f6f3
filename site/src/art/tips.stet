// Each cord is finished with a small brass tip. It swings at the end of the loose cord, and stays
// in the braid where the cord runs out.
import gpu
import graphics as g
import shading { Quad, Rgb, Vec2, srgb }
import ./light { Scene }

const radius: F32 = 1.05
const brass: Rgb = srgb(0xe9b85a)

pub fn draw(edit pass: g.RenderPass, tips: gpu.Buffer<Vec2>, scene: Scene) {
  pass.draw_quads(
    tips,
    :alpha,
    tip => Quad.square(tip, radius + 0.5 + scene.pixel),
    (pixel, tip) => {
      offset = pixel.position_2d() - tip
      normal = light.dome(offset / radius)
      color =
        light.matte(brass, normal) * (0.25 + normal.z * 0.75) + light.glint(normal, 24.0) * 0.9
      color.with_alpha(scene.coverage(offset.length() - radius))
    },
  )
}
