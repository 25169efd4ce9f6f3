// The beads and pebbles that lie in the cords' way.
import random
import ./row { Place }
import ./wall

pub type Kind = pebble | bead

// `grain` is any number, and settles the stone's color and markings.
pub data Stone { kind: Kind, x: F64, y: F64, radius: F64, grain: u16 = 0 }

// Cords keep their middles this far from a stone, so that their sides just touch it.
const clearance = 0.9

// A cord whose middle is any nearer than this would be seen to lie on the stone.
const half_a_cord = 0.5

pub fn Stone.random(edit rng: random.Rng, kind: Kind, x: F64, y: F64) -> Stone {
  radius = match kind {
    :pebble => 8.0 + rng.float() * 9.0
    :bead => 3.4 + rng.float() * 1.4
  }

  Stone { kind, x, y, radius, grain: u16.wrap(rng.next()) }
}

// Half the width of the opening that the stone needs.
pub fn Stone.berth(self) -> F64 { @radius + clearance }

pub fn Stone.left(self) -> F64 { @x - @berth() }
pub fn Stone.right(self) -> F64 { @x + @berth() }

// How near cords can come on the left and the right at this height, unless it's above or below.
pub fn Stone.sides_at(self, y: F64) -> (F64, F64)? {
  squared = @berth().powi(2) - (y - @y).powi(2)
  if squared <= 0.0 { return none }
  (@x - squared.sqrt(), @x + squared.sqrt())
}

// How far a point is from the stone's edge. It's negative inside.
pub fn Stone.distance_to(self, x: F64, y: F64) -> F64 { (x - @x).hypot(y - @y) - @radius }

// Whether every cord of the row that has this number passes clear of the stone.
pub fn Stone.is_clear_of(self, places: [Place], number: Int) -> Bool {
  spec least = @radius + 0.5
  spec below = F64(number) * 1.25 - @y
  claim result
    == (below.abs() >= least or every place in places { (place.x - @x).hypot(below) >= least })

  (reach, down) = (@radius + half_a_cord, wall.y_of(number) - @y)
  down.abs() >= reach or places.all(place => (place.x - @x).hypot(down) >= reach)
}

// These limits are far beyond any stone that a window can show.
pub spec fn Stone.is_sensible(self) -> Bool { 0.0 <= @y <= 100_000.0 and 0.0 <= @radius <= 1000.0 }

// Whether the row that has this number is too far down for any of its cords to lie on the stone.
pub spec fn Stone.is_above(self, number: Int) -> Bool { F64(number) * 1.25 - @y >= @radius + 0.5 }

pub proof fn stays_above(stone: Stone, number: Size, later: Size) {
  claim if number <= later and stone.is_above(number) { stone.is_above(later) }
}

pub fn Stone.is_on_wall(self) -> Bool { @left() >= 0.0 and @right() <= wall.width }

pub fn Stone.is_apart_from(self, other: Stone, gap: F64) -> Bool {
  other.distance_to(@x, @y) >= @radius + gap
}

// Whether it's on the wall, and at least `gap` from each of the others.
fn Stone.fits_among(self, others: [Stone], gap: F64) -> Bool {
  @is_on_wall() and others.all(other => @is_apart_from(other, gap))
}

// Strews stones between two heights. Pebbles go first, since beads can fill in around them.
pub fn scatter(edit rng: random.Rng, top: F64, bottom: F64) -> List<Stone> {
  var stones = List<Stone>()
  for (kind, gap, spacing) in [(Kind.pebble, 36.0, 10.0), (Kind.bead, 22.0, 3.0)] {
    for _ in 0..((bottom - top) / spacing).to_int_clamped(0, 1000) {
      (x, y) = (wall.width * (0.1 + rng.float() * 0.8), top + rng.float() * (bottom - top))
      stone = Stone.random(edit rng, kind, x, y)
      if stone.fits_among(stones, gap) { stones.push(stone) }
    }
  }

  stones
}
