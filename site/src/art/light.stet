// One lamp lights everything, from the upper left.
import shading { Camera2d, Rgb, Vec2, Vec3, saturate, smoothstep, sqrt, vec2, vec3, white }

// What every shader needs to know of the frame. `pixel` is the size of one, in the wall's units.
pub data Scene { camera: Camera2d, pixel: F32, time: F32 }

const toward_lamp: Vec3 = vec3(-0.42, -0.55, 0.72)
const halfway: Vec3 = vec3(-0.226, -0.296, 0.928)

// A shadow falls this far from a thing that's one unit above the linen.
pub const shadow_offset: Vec2 = vec2(0.58, 0.76)

pub fn matte(color: Rgb, normal: Vec3) -> Rgb {
  color * (0.24 + saturate(normal.dot(toward_lamp)) * 0.98)
}

// The highlight on a polished surface. It's smaller where `polish` is higher.
pub fn glint(normal: Vec3, polish: F32) -> Rgb { white * saturate(normal.dot(halfway)).pow(polish) }

// The normal of a ball of radius 1, at this offset from its middle.
pub fn dome(offset: Vec2) -> Vec3 {
  Vec3.of(offset, sqrt(saturate(1.0 - offset.length_squared())))
}

// How much of a pixel a shape covers, given the distance to its outline, which is negative inside.
pub fn Scene.coverage(self, distance: F32) -> F32 {
  smoothstep(@pixel * 0.7, @pixel * -0.7, distance)
}

// Goes from 1.0 to 0.0 as markings of this size get too small for the pixels to show.
pub fn Scene.detail(self, size: F32) -> F32 { smoothstep(size * 0.7, size * 0.25, @pixel) }

pub fn Scene.shows(self, top: F64, bottom: F64) -> Bool {
  F32(bottom) >= @camera.top_left.y and F32(top) <= @camera.top_left.y + @camera.size.y
}
