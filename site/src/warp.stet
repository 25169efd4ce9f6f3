// The cords as they're first cut, dyed and hung.
import random
import ./cord { Cord, Dye }

// The lengths of the shortest and the longest cords, in rows.
pub const shortest = 540
pub const longest = 820

pub const band_count = 9
pub const band_size = 24

// Each band has a stripe of one color down its middle, and two others on each side of that. The
// colors change across the bar, so that some are a long way from any given spot.
pub fn cut(edit rng: random.Rng) -> List<Cord> {
  // Routes and drawing know a cord by its id.
  claim every k, cord in result { cord.id == k }

  var cords = List<Cord>()
  first_dye = rng.below(cord.dye_count)
  for band in 0..band_count {
    dye = first_dye + band * 2 / 3
    (edge, side, middle) = (dye + 1, dye + 2 + rng.below(2), dye)
    for (stripe, width) in [(edge, 4), (side, 4), (middle, 8), (side, 4), (edge, 4)] {
      for _ in 0..width {
        cords.push(Cord { id: cords.size, dye: stripe % cord.dye_count, length: length(edit rng) })
      }
    }
  }

  cords
}

// The cords run out at an even rate: each ends in some run of ten rows, and at some row in that.
fn length(edit rng: random.Rng) -> Size {
  shortest + rng.below((longest - shortest) / 10) * 10 + rng.below(10)
}
