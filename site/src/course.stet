// Where the bands run. A course has a place for each cord of one row, and leads to the next row's.
// It doesn't depend on which cord is in which place, except that a place goes when its cord ends.
import ./call { Call }
import ./cloth { Request }
import ./lay
import ./parting { Parting, hardest_push, tightest }
import ./row { Band, Place, is_band }
import ./steering { Outlook }
import ./stones { Stone }
import ./wall

// Bands merge when they're this close together.
const touching = 1.25

// The cords hang straight for a few rows below the bar, while they gather into bands. The bands
// then keep to themselves for a while, so that each one's own pattern shows.
const first_plaited_row = 12
const first_merging_row = 36

pub type Course {
  pub readonly row: Size = 0,
  pub readonly places: List<Place>,
  pub readonly partings: List<Parting> = [],
  seed: u16,
}
  // The two sides of a parting stay apart until they're level with its stone.
  claim every parting in @partings {
    parting.cut <= @places.size
      and if parting.cut > 0 and wall.y_of(@row) < parting.stone.y {
        @places[parting.cut - 1].ends_band
      }
  }

// Spreads bands of these sizes along the bar, or along its middle if they'd be too far apart to
// cross.
pub fn Course.new(band_sizes: [Size], seed: u16) -> Course {
  gap = 4
  spaces = F64(band_sizes.sum() - 1 + (band_sizes.size - 1) * gap)
  margin = max((wall.width - spaces * 1.5) / 2.0, 12.0)
  spacing = (wall.width - 2.0 * margin) / spaces
  var places = List<Place>()
  for b, size in band_sizes {
    for k in 0..size {
      x = margin + F64(places.size + b * gap) * spacing
      places.push(Place { x, heads_right: k % 2 == 0, ends_band: k == size - 1 })
    }
  }

  Course { places, seed }
}

// Whether these places are the course's own, whichever cords lie on top.
pub spec fn Course.is_followed_by(self, places: [Place]) -> Bool {
  places.size == @places.size and every k, place in places {
    identical(place.x, @places[k].x) and place.ends_band == @places[k].ends_band
  }
}

// Whether the cords at k and k + 1 come together in this row, either to cross or to turn back.
pub fn Course.meets(self, k: Int) -> Bool {
  @row >= first_plaited_row
    and 0 <= k < @places.size - 1
    and @places[k].heads_right
    and not @places[k + 1].heads_right
    and not @places[k].ends_band
    and @places[k + 1].x - @places[k].x <= lay.widest_crossing
}

// The position that k meets in this row, or k itself if it meets none.
pub fn Course.partner(self, k: Int) -> Int {
  if @meets(k) { k + 1 } else if @meets(k - 1) { k - 1 } else { k }
}

// The course of the next row. `goes_on[k]` is false if the cord that leaves this one at k has
// ended. The bands bend as the `calls` pull them.
pub fn Course.next(self, goes_on: [Bool], stones: [Stone], calls: [Call] = []) -> Course {
  claim result.row == @row + 1

  var next = Course { ..self, row: @row + 1, places: @turned() }
  for k in reverse 0..goes_on.size {
    if not goes_on[k] { next.close_up(k) }
  }

  next.divide(stones)
  next.merge()
  next.move(call.lures_at(calls, wall.y_of(next.row)))
  next
}

// Cords that have met move apart, and one that has reached the edge of its band turns back.
fn Course.turned(self) -> List<Place> {
  if @row < first_plaited_row { return @places }
  List.filled_by(@places.size, k => {
    place = @places[k]
    is_at_edge = if place.heads_right {
      place.ends_band
    } else {
      k == 0 or @places[k - 1].ends_band
    }

    turns = is_at_edge or @partner(k) != k
    Place { ..place, heads_right: place.heads_right != turns }
  })
}

fn Course.close_up(edit self, k: Size) {
  gone = @places.remove(k)
  if gone.ends_band and k > 0 { @places[k - 1].ends_band = true }
  for edit parting in @partings {
    if parting.cut > k { parting.cut -= 1 }
  }
}

// Begins a parting for each stone that has come into sight, once there's a way past it.
fn Course.divide(edit self, stones: [Stone]) {
  y = wall.y_of(@row)
  @partings.retain(parting => not parting.is_over(y) and stones.has(parting.stone))
  for stone in stones {
    is_in_sight = stone.y - parting.lead(stone) <= y < stone.y
    if is_in_sight and not @partings.any(other => other.stone == stone) { @part_for(stone) }
  }
}

fn Course.part_for(edit self, stone: Stone) {
  spec chosen = old Parting(stone, wall.y_of(@row), @places, @partings)
  claim if chosen is some(way) {
    identical(@partings, old @partings + [way])
  } else {
    identical(self, old self)
  }

  // The band becomes two, of the sizes that were chosen.
  claim if chosen is some(way) and way.shares is some((left, right)) {
    is_band(way.cut - left, way.cut, @places) and is_band(way.cut, way.cut + right, @places)
  }

  way = Parting(stone, wall.y_of(@row), @places, @partings) else return
  if way.cut > 0 { @places[way.cut - 1].ends_band = true }
  @partings.push(way)
}

// Bands that touch become one, unless they're about to pass on the two sides of a stone.
fn Course.merge(edit self) {
  if @row < first_merging_row { return }
  y = wall.y_of(@row)
  for k in 1..@places.size {
    if not @places[k - 1].ends_band or @places[k].x - @places[k - 1].x > touching { continue }
    if @partings.any(parting => parting.cut == k and y < parting.stone.y) { continue }
    @places[k - 1].ends_band = false
  }
}

// Each cord eases toward its band's drift and its own spot in the band, and then gives way.
fn Course.move(edit self, lures: [Request]) {
  bands = row.bands(@places)
  outlook = Outlook {
    y: wall.y_of(@row),
    places: @places,
    bands,
    partings: @partings,
    lures,
    seed: @seed,
  }

  var xs = List<F64>()
  for b, band in bands {
    invariant xs.size == if b == 0 { 0 } else { bands[b - 1].to }

    drift = outlook.drift_for(band)
    first_spot = steering.middle(band, @places) - F64(band.size() - 1) / 2.0
    for k in band.from..band.to {
      place = @places[k]
      wanted = drift + (first_spot + F64(k - band.from) - place.x) * 0.07
      eased = place.drift + (wanted - place.drift) * 0.2 + @unevenness(band, k) * 0.25
      xs.push(place.x + eased.clamp(-hardest_push, hardest_push))
    }
  }

  @give_way(edit xs)
  @places =
    List.filled_by(xs.size, k => Place { ..@places[k], x: xs[k], drift: xs[k] - @places[k].x })
}

// How much wider the space on a cord's right is than the one on its left. Evening those out closes
// the hole that's left where a cord ends.
fn Course.unevenness(self, band: Band, k: Int) -> F64 {
  if k == band.from or k == band.to - 1 { return 0.0 }
  @places[k - 1].x + @places[k + 1].x - 2.0 * @places[k].x
}

// Pushes cords to the sides of each parting, and away from each other. A parting is only begun if
// it leaves room for that.
fn Course.give_way(self, edit xs: List<F64>) {
  claim xs.size == old xs.size

  var least = List.filled(xs.size, 0.0), most = List.filled(xs.size, wall.width)
  for parting in @partings {
    (left, right) = parting.opening(wall.y_of(@row))
    if parting.cut > 0 { most[parting.cut - 1] = min(most[parting.cut - 1], left) }
    if parting.cut < xs.size { least[parting.cut] = max(least[parting.cut], right) }
  }

  var limit = 0.0
  for k in 0..xs.size {
    xs[k] = max(xs[k], max(least[k], limit))
    limit = xs[k] + tightest
  }

  // Rounding could take the first cord just off the wall.
  limit = wall.width
  for k in reverse 0..xs.size {
    xs[k] = max(min(xs[k], min(most[k], limit)), 0.0)
    limit = xs[k] - tightest
  }
}
