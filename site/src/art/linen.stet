// The linen that everything lies on.
import graphics as g
import shading { Rgb, exp, noise, vec2 }
import ./light { Scene }

// `shadows` says how much of the lamp's light is blocked at each point of the window.
pub fn draw(edit pass: g.RenderPass, ground: Rgb, shadows: g.Texture, scene: Scene) {
  pass.fill(pixel => {
    at = pixel.position_2d()
    threads = noise(at * vec2(1.5, 0.12)) + noise(at * vec2(0.12, 1.5)) - 1.0
    mottle = noise(at * 0.02) - 0.5
    lamp = 1.5 - (pixel.uv - vec2(0.45, 0.42)).length_squared() * 1.7
    lit = exp(pixel.sample(shadows, pixel.uv).r * -1.6)
    ground * ((1.0 + threads * 0.3 * scene.detail(1.2) + mottle * 0.2) * lamp * (0.15 + lit * 0.85))
  })
}
