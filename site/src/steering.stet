// Which way each band wants to go.
import shading { noise, vec2 }
import ./cloth { Request }
import ./parting { Parting }
import ./row { Band, Place }
import ./wall

// The most that a band chooses to move sideways in one row.
const fastest_drift = 0.7

// A band is drawn to a neighbor that's closer than this.
const arms_length = 13.0

// What a band can see as it steers. `lures` are the spots that the bands make for, from the bottom
// up, and `seed` makes each hanging wander in its own way.
pub data Outlook {
  y: F64,
  places: [Place],
  bands: [Band],
  partings: [Parting],
  lures: [Request],
  seed: u16,
}

// How far the band would like to move to the right in each row.
pub fn Outlook.drift_for(self, band: Band) -> F64 {
  wish = @wander(band) + @toward_neighbor(band, band.to) - @toward_neighbor(band, band.from)
  @clear_of_stones(band, @toward_lures(band, wish)).clamp(-fastest_drift, fastest_drift)
}

pub fn middle(band: Band, places: [Place]) -> F64 {
  (places[band.from].x + places[band.to - 1].x) / 2.0
}

// Each band meanders about its own share of the wall. As cords end, those shares draw in toward the
// middle, so the hanging tapers.
fn Outlook.wander(self, band: Band) -> F64 {
  span = min(F64(@places.size) * 1.75, wall.width - 16.0)
  rank = F64(band.from + band.to) / F64(2 * @places.size) - 0.5
  home = wall.width / 2.0 + rank * span
  swing = F64(noise(vec2(F32(home / 34.0) + F32(@seed % 500), F32(@y / 55.0)))) - 0.5
  ((home + swing * 56.0 - middle(band, @places)) * 0.025).clamp(-0.45, 0.45)
}

// The pull across the gap before position `gap`. A thin band moves more than a wide one.
fn Outlook.toward_neighbor(self, band: Band, gap: Size) -> F64 {
  if gap == 0 or gap == @places.size { return 0.0 }
  if @partings.any(parting => parting.cut == gap and @y < parting.stone.y) { return 0.0 }

  distance = @places[gap].x - @places[gap - 1].x
  closeness = ((arms_length - distance) / 4.0).clamp(0.0, 1.0)
  closeness * 0.5 * 24.0 / F64(24 + band.size())
}

// Limits a drift so that the band will pass over each lure that no other band is nearer to. The
// next one to come has the last word.
fn Outlook.toward_lures(self, band: Band, wish: F64) -> F64 {
  var drift = wish
  for lure in @lures {
    if @bands.min_by(other => parting.gap_to(other, @places, lure.x)) != band { continue }

    // It aims to be there early, with the spot a few cords in from its edge.
    rows = max((wall.y_of(lure.row) - @y) / wall.row_height * 0.6, 8.0)
    offset = lure.x - middle(band, @places)
    leeway = max(F64(band.size()) / 2.0 - 5.0, 0.0)
    drift = drift.clamp((offset - leeway) / rows, (offset + leeway) / rows)
  }

  drift
}

// Limits a drift so that the band, with any cords between it and a stone, will fit a few rows on.
fn Outlook.clear_of_stones(self, band: Band, drift: F64) -> F64 {
  rows = 9.0
  center = middle(band, @places)
  mid_position = F64(band.from + band.to - 1) / 2.0
  var leftmost = 2.0 + mid_position, rightmost = wall.width - 1.0 - F64(@places.size) + mid_position
  for parting in @partings {
    (left, right) = parting.widest(@y, @y + rows * wall.row_height)
    if parting.cut <= band.from {
      leftmost = max(leftmost, right + mid_position - F64(parting.cut))
    } else {
      rightmost = min(rightmost, left - F64(parting.cut - 1) + mid_position)
    }
  }

  if leftmost > rightmost { return ((leftmost + rightmost) / 2.0 - center) / rows }
  drift.clamp((leftmost - center) / rows, (rightmost - center) / rows)
}
