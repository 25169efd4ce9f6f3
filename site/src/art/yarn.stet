// Draws cords. Each is a chain of short pieces, which rise and dip so that the depth test weaves
// them over and under each other.
import gpu
import graphics as g
import shading {
  Quad, Rgb, Vec2, Vec3, Vec4, Vertex, mix, noise, sin, smoothstep, vec2, vec3, vec4,
}
import ../cord { Cord }
import ./light { Scene }

// A cord from `top` down to `top + span`. It curves from the second of `xs` to the third, and the
// other two say where it came from and where it's going. `heights` has the piece before, this one
// and the piece after, where -1.0 is under, 1.0 is over and 2.0 is raised. `radii` are those at its
// two ends.
pub data Piece { xs: Vec4, heights: Vec3, top: F32, span: F32, radii: Vec2, color: Rgb }

// At this radius, the cords of a band just touch.
pub const radius: F32 = 0.76

const segments = 3

// No two cords take the dye quite alike.
pub fn color_of(cord: Cord, dyes: [Rgb]) -> Rgb {
  dyes[cord.dye] * (0.9 + shading.random(cord.id) * 0.2)
}

// The surface of one piece. A corner's x goes across from -1 to 1, and its y along from 0 to 1.
pub fn mesh() -> g.Mesh<Vec2> {
  corners =
    List.filled_by(3 * (segments + 1), k => vec2(F32(k % 3 - 1), F32(k / 3) / F32(segments)))
  var indices = List<u32>()
  for segment in 0..segments {
    for side in 0..2 {
      for offset in [0, 1, 3, 3, 1, 4] { indices.push(u32(segment * 3 + side + offset)) }
    }
  }

  g.Mesh { vertices: gpu.Buffer.of(corners), indices: gpu.Buffer.of(indices) }
}

pub fn draw(edit pass: g.RenderPass, mesh: g.Mesh<Vec2>, pieces: gpu.Buffer<Piece>, scene: Scene) {
  pass.draw_triangles(
    mesh,
    pieces,
    g.PipelineOptions { cull: :neither },
    (corner, piece) => piece.vertex(corner, scene),
    (pixel, piece) => piece.color_at(pixel, scene).opaque(),
  )
}

// A point of the Catmull-Rom curve through `xs`, and the direction of the curve there.
fn Piece.curve(self, t: F32) -> (Vec2, Vec2) {
  (start, end) = ((@xs.z - @xs.x) / 2.0, (@xs.w - @xs.y) / 2.0)
  square = 3.0 * (@xs.z - @xs.y) - 2.0 * start - end
  cube = 2.0 * (@xs.y - @xs.z) + start + end
  (
    vec2(@xs.y + t * (start + t * (square + t * cube)), @top + t * @span),
    vec2(start + t * (2.0 * square + t * 3.0 * cube), @span).normalize_or_zero(),
  )
}

fn Piece.vertex(self, corner: Vec2, scene: Scene) -> Vertex {
  t = corner.y
  (middle, along) = @curve(t)
  (entering, leaving) = (mix(@heights.x, @heights.y, 0.5), mix(@heights.y, @heights.z, 0.5))
  (before, after) = (mix(entering, @heights.y, t), mix(@heights.y, leaving, t))
  height = mix(before, after, t)

  at = middle + along.perpendicular() * (corner.x * mix(@radii.x, @radii.y, t))
  clip = scene.camera.project(at)
  depth = 0.6 - (height + 0.22 * (1.0 - corner.x.abs())) * 0.1
  Vertex {
    clip_position: vec4(clip.x, clip.y, depth, 1.0),
    uv: vec2(corner.x, middle.y),
    extra: vec4(along.x, along.y, height, after - before),
  }
}

// A cord is round, and twisted from finer threads. It's darker where it dips under another, and a
// raised one is brighter, with dark edges.
fn Piece.color_at(self, pixel: g.Fragment, scene: Scene) -> Rgb {
  (across, along, height, rise) = (
    pixel.uv.x.clamp(-1.0, 1.0) * mix(0.6, 1.0, scene.detail(2.0)),
    pixel.extra.xy(),
    pixel.extra.z,
    pixel.extra.w,
  )
  twist = pixel.uv.y * 8.0 + across * 3.4
  ply = sin(twist) * scene.detail(0.7)
  fiber = (noise(vec2(twist * 1.6, across * 1.5 + @xs.y)) - 0.5) * scene.detail(0.25)
  normal = light.dome(along.perpendicular() * (across * 0.8) + along * (ply * 0.2 - rise * 0.3))
  raised = smoothstep(1.0, 2.0, height)
  shade = (0.3 + 0.7 * smoothstep(-0.9, 0.6, height) + raised * 0.45)
    * (1.0 - across.powi(4) * (0.5 + raised * 0.48))
  (light.matte(@color, normal) + @color.mix(shading.white, 0.5) * light.glint(normal, 14.0) * 0.16)
    * (shade * (1.0 + ply * 0.08 + fiber * 0.35))
}

// Adds a soft spot of shadow for each piece, to a picture of how much light is blocked.
pub fn cast_shadows(edit pass: g.RenderPass, pieces: gpu.Buffer<Piece>) {
  pass.draw_quads(
    pieces,
    :add,
    piece => Quad.square(piece.curve(0.5).0 + light.shadow_offset * 2.0, 3.4),
    (pixel, piece) => shading.white.with_alpha(
      smoothstep(0.5, 0.0, (pixel.uv - 0.5).length()) * piece.radii.x * piece.span * 0.2
    ),
  )
}
