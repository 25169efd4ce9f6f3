// A parting is the way past one stone: which cords go to each side, and how they ease apart.
import ./room
import ./row { Band, Place }
import ./stones { Stone }
import ./wall

// How far a band can move sideways for each unit that it goes down, and still look at ease.
const easy_slope = 0.3

// The cords before position `cut` pass on the left. The parting began at `top`, where the two
// sides had at most `left_shift` and `right_shift` to move. If it divides a band, `shares` has the
// number of cords that go each way.
pub data Parting {
  stone: Stone,
  cut: Size,
  top: F64,
  left_shift: F64,
  right_shift: F64,
  shares: (Size, Size)?,
}

// Cords begin to part this far above a stone's middle, and can close as far below it as `wake`.
pub fn lead(stone: Stone) -> F64 { 14.0 + stone.radius * 3.2 }
pub fn wake(stone: Stone) -> F64 { 4.0 + stone.radius * 2.4 }

// Decides the way past a stone, for cords that have got to these places at height `y`.
pub fn Parting.new(stone: Stone, y: F64, places: [Place], others: [Parting]) -> Parting {
  var cut = 0
  bands = row.bands(places)
  if bands.min_by(band => gap_to(band, places, stone.x)) is some(band) {
    (left_room, right_room) = room_beside(stone, y, band, places, others)
    cut = band.from + room.share(band.size(), left_room, right_room).0
  }

  // A cord can't pass to the right of one stone and then to the left of another that's farther
  // left.
  for other in others {
    slack = (other.stone.y - stone.y).abs() * easy_slope
    if other.stone.x > stone.x and other.stone.right() - slack > stone.left() {
      cut = min(cut, other.cut)
    } else if other.stone.x < stone.x and other.stone.left() + slack < stone.right() {
      cut = max(cut, other.cut)
    }
  }

  left_lip = if cut > 0 { places[cut - 1].x } else { 0.0 }
  right_lip = if cut < places.size { places[cut].x } else { wall.width }
  Parting {
    stone,
    cut,
    top: y,
    left_shift: max(left_lip - stone.left(), stone.berth()),
    right_shift: max(stone.right() - right_lip, stone.berth()),
    shares: bands
      .first_where(band => band.from < cut < band.to)
      .map(band => (cut - band.from, band.to - cut)),
  }
}

// How far x is outside a band, or zero if it's inside.
pub fn gap_to(band: Band, places: [Place], x: F64) -> F64 {
  max(max(places[band.from].x - x, x - places[band.to - 1].x), 0.0)
}

// The room on each side runs from the stone to as far as the band can lean before it gets there,
// unless the next band, another stone or the edge of the wall comes first.
fn room_beside(stone: Stone, y: F64, band: Band, places: [Place], others: [Parting]) -> (u16, u16) {
  lean = (stone.y - y) * easy_slope
  var left =
    max(places[band.from].x - lean, if band.from > 0 { places[band.from - 1].x } else { 0.0 })
  var right = min(places[band.to - 1].x + lean, places.get(band.to)?.x else wall.width)
  for other in others {
    slack = (other.stone.y - stone.y).abs() * easy_slope
    if other.cut <= band.from {
      left = max(left, other.stone.right() - slack + F64(band.from - other.cut))
    } else if other.cut >= band.to {
      right = min(right, other.stone.left() + slack - F64(other.cut - band.to))
    }
  }

  (in_cords(stone.left() - left), in_cords(right - stone.right()))
}

fn in_cords(distance: F64) -> u16 { u16(distance.round().to_int_clamped(0, 1000)) }

// The opening at height `y`, from its left side to its right. It's shaped like an onion, and its
// sides start out crossed if the cut isn't straight above the stone.
pub fn Parting.opening(self, y: F64) -> (F64, F64) {
  if y < @stone.y {
    to_go = ease((@stone.y - y) / (@stone.y - @top))
    (@stone.left() + @left_shift * to_go, @stone.right() - @right_shift * to_go)
  } else {
    closed = @stone.berth() * ease((y - @stone.y) / wake(@stone))
    (@stone.left() + closed, @stone.right() - closed)
  }
}

// The opening where it's widest between two heights.
pub fn Parting.widest(self, top: F64, bottom: F64) -> (F64, F64) {
  @opening(@stone.y.clamp(top, bottom))
}

pub fn Parting.is_over(self, y: F64) -> Bool { y > @stone.y + wake(@stone) }

fn ease(t: F64) -> F64 {
  bounded = t.clamp(0.0, 1.0)
  bounded * bounded * (3.0 - 2.0 * bounded)
}
