// A parting is the way past one stone: which cords go to each side, and how they ease apart.
import ./room
import ./row { Band, Place, is_band }
import ./stones { Stone }
import ./wall

// How far a band can move sideways for each unit that it goes down, and still look at ease.
const easy_slope = 0.3

// Cords can be squeezed this close together, and pushed this far sideways in one row.
pub const tightest = 0.62
pub const hardest_push = 1.9

// The cords before position `cut` pass on the left. The parting began at `top`, where the two
// sides had at most `left_shift` and `right_shift` to move. If it divides a band, `shares` has the
// number of cords that go each way.
pub data Parting {
  stone: Stone,
  cut: Size,
  top: F64,
  left_shift: F64,
  right_shift: F64,
  shares: (Size, Size)?,
}

// Cords begin to part this far above a stone's middle, and can close as far below it as `wake`.
pub fn lead(stone: Stone) -> F64 { 14.0 + stone.radius * 3.2 }
pub fn wake(stone: Stone) -> F64 { 4.0 + stone.radius * 2.4 }

pub fn last_row(stone: Stone) -> Int { wall.row_at(stone.y + wake(stone)) }

// Decides the way past a stone, for cords that have got to these places at height `y`. If they
// can't get by where the room would divide them, they part at the nearest position where they can.
// It's none if there's no such position.
pub fn Parting.new(stone: Stone, y: F64, places: [Place], others: [Parting]) -> Parting? {
  claim if result is some(way) {
    identical(way.stone, stone) and way.cut <= places.size and way.fits(places, others)
  }

  // `shares` are the two branches of one band, and neither is a wisp.
  claim if result is some(way) and way.shares is some((left, right)) {
    is_band(way.cut - left, way.cut + right, places) and left >= 4 and right >= 4
  }

  // The nearest band is shared just as `room.share` says, whenever the cords can get by that way.
  claim if nearest_band(stone, places) is some(band) {
    (left_room, right_room) = room_beside(stone, y, band, places, others)
    (left, right) = room.share(band.size(), left_room, right_room)
    if Parting.at(band.from + left, stone, y, places).fits(places, others) {
      result is some(way)
        and way.cut == band.from + left
        and way.shares == if left > 0 and right > 0 { some((left, right)) } else { none }
    }
  }

  bands = row.bands(places)
  fair = fair_cut(stone, y, places, others)
  fair_way = Parting.at(fair, stone, y, places)
  if fair_way.fits(places, others) { return fair_way }

  for distance in 1..=places.size {
    for cut in [fair - distance, fair + distance] {
      if not (0 <= cut <= places.size) or bands.any(band => leaves_a_wisp(band, cut)) { continue }
      way = Parting.at(cut, stone, y, places)
      if way.fits(places, others) { return way }
    }
  }

  none
}

// Where the band that's nearest to the stone divides, if it's shared by the room on each side.
fn fair_cut(stone: Stone, y: F64, places: [Place], others: [Parting]) -> Size {
  band = nearest_band(stone, places) else return 0
  (left_room, right_room) = room_beside(stone, y, band, places, others)
  band.from + room.share(band.size(), left_room, right_room).0
}

fn nearest_band(stone: Stone, places: [Place]) -> Band? {
  row.bands(places).min_by(band => gap_to(band, places, stone.x))
}

fn leaves_a_wisp(band: Band, cut: Int) -> Bool {
  band.from < cut < band.to and min(cut - band.from, band.to - cut) < room.thinnest_branch
}

// The cords on the two sides of a cut, or the edge of the wall where there's none.
fn lips(cut: Size, places: [Place]) -> (F64, F64) {
  (places.get(cut - 1)?.x else 0.0, places.get(cut)?.x else wall.width)
}

fn Parting.at(cut: Size, stone: Stone, y: F64, places: [Place]) -> Parting {
  claim result.cut == cut and identical(result.stone, stone)
  claim if result.shares is some((left, right)) {
    left > 0 and right > 0 and row.bands(places).has(Band { from: cut - left, to: cut + right })
  }

  claim every band in row.bands(places) {
    (if band.from < cut < band.to { result.shares == some((cut - band.from, band.to - cut)) })
      and (if cut == band.from or cut == band.to { result.shares is none })
  }

  (left_lip, right_lip) = lips(cut, places)
  Parting {
    stone,
    cut,
    top: y,
    left_shift: max(left_lip - stone.left(), stone.berth()),
    right_shift: max(stone.right() - right_lip, stone.berth()),
    shares: row.bands(places)
      .first_where(band => band.from < cut < band.to)
      .map(band => (cut - band.from, band.to - cut)),
  }
}

// Whether the cords can keep out of this opening and the others all the way down, without being
// crushed against one of them or the edge of the wall, or shoved aside too fast.
fn Parting.fits(self, places: [Place], others: [Parting]) -> Bool {
  var (left_lip, right_lip) = lips(@cut, places)
  for number in wall.row_at(@top)..=last_row(@stone) {
    y = wall.y_of(number)
    (left, right) = @opening(y)
    if @cut > 0 and left_lip - left > hardest_push { return false }
    if @cut < places.size and right - right_lip > hardest_push { return false }
    (left_lip, right_lip) = (left, right)

    if not can_pass(@cut, 0.0, left) { return false }
    if not can_pass(places.size - @cut, right, wall.width) { return false }
    for other in others {
      if other.is_over(y) { continue }
      (other_left, other_right) = other.opening(y)
      if not can_pass(@cut - other.cut, other_right, left) { return false }
      if not can_pass(other.cut - @cut, right, other_left) { return false }
    }
  }

  true
}

// Whether this many cords, if there are any, can be squeezed between two sides.
fn can_pass(cords: Int, left: F64, right: F64) -> Bool {
  cords <= 0 or right - left >= F64(cords - 1) * tightest
}

// How far x is outside a band, or zero if it's inside.
pub fn gap_to(band: Band, places: [Place], x: F64) -> F64 {
  max(max(places[band.from].x - x, x - places[band.to - 1].x), 0.0)
}

// The room on each side runs from the stone to as far as the band can lean before it gets there,
// unless the next band, another stone or the edge of the wall comes first.
fn room_beside(stone: Stone, y: F64, band: Band, places: [Place], others: [Parting]) -> (u16, u16) {
  lean = (stone.y - y) * easy_slope
  var left =
    max(places[band.from].x - lean, if band.from > 0 { places[band.from - 1].x } else { 0.0 })
  var right = min(places[band.to - 1].x + lean, places.get(band.to)?.x else wall.width)
  for other in others {
    slack = (other.stone.y - stone.y).abs() * easy_slope
    if other.cut <= band.from {
      left = max(left, other.stone.right() - slack + F64(band.from - other.cut))
    } else if other.cut >= band.to {
      right = min(right, other.stone.left() + slack - F64(other.cut - band.to))
    }
  }

  (in_cords(stone.left() - left), in_cords(right - stone.right()))
}

fn in_cords(distance: F64) -> u16 { u16(distance.round().to_int_clamped(0, 1000)) }

// The opening at height `y`, from its left side to its right. It's shaped like an onion, and its
// sides start out crossed if the cut isn't straight above the stone. It bulges wherever the stone
// wouldn't be inside that shape.
pub fn Parting.opening(self, y: F64) -> (F64, F64) {
  (left, right) = @onion(y)
  (stone_left, stone_right) = @stone.sides_at(y) else return (left, right)
  (min(left, stone_left), max(right, stone_right))
}

fn Parting.onion(self, y: F64) -> (F64, F64) {
  if y < @stone.y {
    to_go = ease((@stone.y - y) / (@stone.y - @top))
    (@stone.left() + @left_shift * to_go, @stone.right() - @right_shift * to_go)
  } else {
    closed = @stone.berth() * ease((y - @stone.y) / wake(@stone))
    (@stone.left() + closed, @stone.right() - closed)
  }
}

// The opening where it's widest between two heights.
pub fn Parting.widest(self, top: F64, bottom: F64) -> (F64, F64) {
  @opening(@stone.y.clamp(top, bottom))
}

pub fn Parting.is_over(self, y: F64) -> Bool { y > @stone.y + wake(@stone) }

fn ease(t: F64) -> F64 {
  bounded = t.clamp(0.0, 1.0)
  bounded * bounded * (3.0 - 2.0 * bounded)
}

pub proof fn wake_ends_below(stone: Stone, number: Size) {
  claim if stone.is_sensible() { number < last_row(stone) or stone.is_above(number) }
}
