// Threadings for other tests to hang.
import random
import ./threading { Bundle, Threading }
import ./cord
import ./hand { Hand }
import ./origin { Origin }
import ./world { World }

// Red, gold and cream, and then blue and teal, on a bare wall. It has no pink.
pub const two_bands = Threading {
  bands: [
    Bundle { dyes: [1, 1, 2, 2, 3, 3, 3, 3, 2, 2, 1, 1], length: 300 },
    Bundle { dyes: [5, 5, 4, 4, 4, 4, 5, 5], length: 200 },
  ],
  is_strewn: false,
}

pub fn even(count: Size, width: Size, length: Int) -> Threading {
  band = Bundle { dyes: List.filled_by(width, k => k / 2 % 6), length }
  Threading { bands: List.filled(count, band), is_strewn: true }
}

// It leans toward the limits.
pub fn at_random(edit rng: random.Rng) -> Threading {
  var bands = List<Bundle>(), left = 240
  for _ in 0..near_ends(edit rng, 1, 12) {
    if left < 4 { break }
    width = near_ends(edit rng, 4, min(left, 40))
    dyes = List.filled_by(width, _ => cord.Dye(rng.below(6)))
    bands.push(Bundle { dyes, length: near_ends(edit rng, 200, 820) })
    left -= width
  }

  Threading { bands, is_strewn: rng.chance(0.8) }
}

fn near_ends(edit rng: random.Rng, low: Int, high: Int) -> Int {
  match rng.below(6) {
    0 => low
    1 | 2 => high
    else => rng.between(low, high)
  }
}

// The first band of seed 70, by itself on a bare wall.
pub const plain_band =
  lone_band([3, 3, 3, 3, 5, 5, 5, 5, 2, 2, 2, 2, 2, 2, 2, 2, 5, 5, 5, 5, 3, 3, 3, 3])

// The same in blue, but for its twelfth cord, which is gold.
pub const accent_band = lone_band(List.filled_by(24, k => if k == 11 { 2 } else { 5 }))

pub fn lone_band(dyes: List<cord.Dye>) -> Threading {
  Threading { bands: [Bundle { dyes, length: 600 }], is_strewn: false }
}

// A threading as the page hangs it in seed 70, with gold in the hand.
pub fn hung(cords: Threading, seed: u16 = 70) -> World {
  World.at(Origin { seed, palette: 0, cords: :threaded(cords) }, Hand())
}
