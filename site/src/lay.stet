// How rows have to lie on the wall. Without these rules, a cord's position in its row would say
// nothing about where it is. The claims spell out the limits, so that a constant can't loosen them.
import ./room { thinnest_branch }
import ./row { Place, Row, is_band }
import ./wall

// Cords that are any closer look crushed, and one that drifts farther in a row looks kinked.
const least_gap = 0.6
const sharpest_drift = 2.0

// Two cords can't cross if they're farther apart than this, as they may be where others have ended.
pub const widest_crossing = 3.0

// The cords are on the wall, from left to right with space between, and cross only if they're near.
pub fn is_flat(row: Row) -> Bool {
  claim result == every k, place in row.places {
    0.0 <= place.x <= 380.0
      and (if k > 0 { place.x - row.places[k - 1].x >= 0.6 })
      and (if row.crosses[k] { row.places[k + 1].x - place.x <= 3.0 })
  }

  for k, place in row.places {
    if not (0.0 <= place.x <= wall.width) { return false }
    if k > 0 and not (place.x - row.places[k - 1].x >= least_gap) { return false }
    if row.crosses[k] and not (row.places[k + 1].x - place.x <= widest_crossing) { return false }
  }

  true
}

// Each cord enters a row near where it left the row above.
pub fn follows(exits: [Place], places: [Place]) -> Bool {
  claim result
    == (places.size == exits.size
      and every k, place in places { -2.0 <= place.x - exits[k].x <= 2.0 })

  if places.size != exits.size { return false }
  for k, place in places {
    if not (-sharpest_drift <= place.x - exits[k].x <= sharpest_drift) { return false }
  }

  true
}

// Wherever a band divides, both branches have at least four cords. So a band that's thinner than
// that had a gap or an edge on both sides already.
pub fn leaves_no_wisp(exits: [Place], places: [Place]) -> Bool {
  require places.size == exits.size
  claim result == every from in 0..places.size {
    every to in from + 1..from + 4 {
      if is_band(from, to, places) {
        (from == 0 or exits[from - 1].ends_band) and (to == exits.size or exits[to - 1].ends_band)
      }
    }
  }

  var from = 0
  for k, place in places {
    invariant 0 <= from <= k and (from == 0 or from == places.size or places[from - 1].ends_band)
    invariant k < places.size or from == k
    invariant every start in 0..from {
      every end in start + 1..start + 4 {
        if is_band(start, end, places) { was_apart(start, end, exits) }
      }
    }

    if not place.ends_band and k + 1 < places.size { continue }
    prove is_band(from, k + 1, places)
    if k + 1 - from < thinnest_branch and not was_apart(from, k + 1, exits) { return false }
    from = k + 1
  }

  true
}

fn was_apart(from: Int, to: Int, exits: [Place]) -> Bool {
  (from == 0 or exits[from - 1].ends_band) and (to == exits.size or exits[to - 1].ends_band)
}

pub proof fn positions_are_in_order(row: Row, left: Int, right: Int) {
  require is_flat(row) and 0 <= left < right < row.places.size
  claim row.places[left].x < row.places[right].x

  prove row.places[right - 1].x < row.places[right].x

  if left + 1 < right { positions_are_in_order(row, left, right - 1) }
}
