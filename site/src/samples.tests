// Threadings, worlds and links for other tests to start from.
import bytes
import codec
import crc
import random
import ./cord
import ./hand { Hand }
import ./origin { Origin }
import ./palette { PaletteNumber }
import ./threading { Bundle, Threading }
import ./world { World }

// Red, gold and cream, and then blue and teal, on a bare wall. It has no pink.
pub const two_bands = Threading {
  bands: [
    Bundle { dyes: [1, 1, 2, 2, 3, 3, 3, 3, 2, 2, 1, 1], length: 300 },
    Bundle { dyes: [5, 5, 4, 4, 4, 4, 5, 5], length: 200 },
  ],
  is_strewn: false,
}

pub fn even(count: Size, width: Size, length: Int) -> Threading {
  band = Bundle { dyes: List.filled_by(width, k => k / 2 % 6), length }
  Threading { bands: List.filled(count, band), is_strewn: true }
}

// It leans toward the limits.
pub fn at_random(edit rng: random.Rng) -> Threading {
  var bands = List<Bundle>(), left = 240
  for _ in 0..near_ends(edit rng, 1, 12) {
    if left < 4 { break }
    width = near_ends(edit rng, 4, min(left, 40))
    dyes = List.filled_by(width, _ => cord.Dye(rng.below(6)))
    bands.push(Bundle { dyes, length: near_ends(edit rng, 200, 820) })
    left -= width
  }

  Threading { bands, is_strewn: rng.chance(0.8) }
}

fn near_ends(edit rng: random.Rng, low: Int, high: Int) -> Int {
  match rng.below(6) {
    0 => low
    1 | 2 => high
    else => rng.between(low, high)
  }
}

// The first band of seed 70, by itself on a bare wall.
pub const plain_band =
  lone_band([3, 3, 3, 3, 5, 5, 5, 5, 2, 2, 2, 2, 2, 2, 2, 2, 5, 5, 5, 5, 3, 3, 3, 3])

// The same in blue, but for its twelfth cord, which is gold.
pub const accent_band = lone_band(List.filled_by(24, k => if k == 11 { 2 } else { 5 }))

pub fn lone_band(dyes: List<cord.Dye>) -> Threading {
  Threading { bands: [Bundle { dyes, length: 600 }], is_strewn: false }
}

// A threading as the page hangs it. Unless it's told otherwise, that's in seed 70, with gold in the
// hand.
pub fn hung(
  cords: Threading,
  seed: u16 = 70,
  palette: PaletteNumber = 0,
  hand: Hand = Hand(),
) -> World {
  World.at(Origin { seed, palette, cords: :threaded(cords) }, hand)
}

// A blue band with up to this many cords of other colors, which may be alike.
pub fn with_accents(seed: u16, count: Int, edit rng: random.Rng) -> World {
  var dyes = List.filled(rng.between(8, 40), cord.Dye(5))
  for _ in 0..count {
    dyes[rng.below(dyes.size)] = if rng.chance(0.7) { 2 } else { 1 }
  }

  hung(lone_band(dyes), seed)
}

// It may be the page's first hanging, a later one, or any threading.
pub fn world_at_random(seed: u16, edit rng: random.Rng) -> World {
  match seed % 3 {
    0 => World(seed)
    1 => World.at(Origin { seed, palette: 1, cords: :later_lot }, Hand(7))
    else => hung(at_random(edit rng), seed, palette: 3, hand: Hand(2))
  }
}

// A well-formed link with one band of pink cords. It's a band of 40 with its bytes changed, and a
// checksum that's forged to match.
pub fn link_with_a_band_of(count: u8) -> Text {
  band = Bundle { dyes: List.filled(40, 0), length: 200 }
  body = bytes.encode(hung(Threading { bands: [band], is_strewn: false }).record())
  changed = body.replace([u8(40)] + List.filled(40, u8(0)), [count] + List.filled(count, u8(0)))
  var forged = List<u8>()
  forged.put_le32(crc.crc32(0, changed))
  codec.base64_url(forged + changed)
}
