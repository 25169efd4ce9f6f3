// One row of plaiting. It holds every cord that's left, in order across the page, so a band is just
// a stretch of the row, and bands divide or merge by where the row says that they end.
import ./cord { Cord }

// How a cord lies against the one that it meets. It's level if it meets none. A cord that's on its
// way to a request is raised above all the rest.
pub type Layer = under | level | over | raised

// Where a cord enters a row. `x` is in cord spacings from the left of the page, and `drift` is how
// far its band moves to the right in one row.
pub data Place {
  x: F64,
  drift: F64 = 0.0,
  heads_right: Bool = false,
  ends_band: Bool = false,
  layer: Layer = :level,
}

// The cords at the positions from `from` up to `to`, which isn't included.
pub data Band { from: Size, to: Size } where from < to

pub fn Band.size(self) -> Int { @to - @from }

// `crosses[k]` says that the cords at k and k + 1 change places.
pub type Row {
  pub readonly cords: List<Cord>,
  pub readonly places: List<Place>,
  pub readonly crosses: List<Bool>,
} where places.size == cords.size and crosses.size == cords.size
  // A crossing is between two cords of one band, and no cord is in two crossings at once.
  claim every k in 0..@cords.size {
    if @crosses[k] {
      k + 1 < @cords.size and not @places[k].ends_band and not @crosses[k + 1]
    }
  }

// Makes each crossing that's wanted and allowed. Of two that share a cord, the left one is made.
pub fn Row.new(take cords: List<Cord>, take places: List<Place>, wanted: [Bool]) -> Row {
  require places.size == cords.size and wanted.size == cords.size
  claim identical(result.cords, cords) and identical(result.places, places)
  claim every k in 0..cords.size {
    result.crosses[k]
      == (wanted[k]
        and k + 1 < cords.size
        and not places[k].ends_band
        and not (k > 0 and result.crosses[k - 1]))
  }

  var crosses = List<Bool>()
  for k in 0..cords.size {
    has_neighbor = k + 1 < cords.size and not places[k].ends_band
    is_taken = k > 0 and crosses[k - 1]
    crosses.push(wanted[k] and has_neighbor and not is_taken)
  }

  Row { cords, places, crosses }
}

// The position at which the cord that enters at `k` leaves.
pub fn Row.exit(self, k: Int) -> Int {
  require 0 <= k < @cords.size
  claim 0 <= result < @cords.size and k - 1 <= result <= k + 1

  if @crosses[k] { k + 1 } else if k > 0 and @crosses[k - 1] { k - 1 } else { k }
}

// The cords in the order in which they leave the row. A crossing undoes itself, so `exit` also says
// where the cord that leaves at `k` came in.
pub fn Row.leaving(self) -> List<Cord> {
  claim is_permutation(result, @cords)
  claim every k in 0..@cords.size {
    result[@exit(k)] == @cords[k] and result[k] == @cords[@exit(k)]
  }

  @leaving_between(0, @cords.size)
}

fn Row.leaving_between(self, from: Size, to: Size) -> List<Cord> {
  proved require from <= to <= @cords.size
  proved require (from == 0 or not @crosses[from - 1]) and (to == 0 or not @crosses[to - 1])
  claim is_permutation(result, @cords[from..to])
  claim every j in 0..to - from { result[j] == @cords[@exit(from + j)] }

  var leaving = @cords[from..to].list()
  for k in 0..to - from {
    invariant every j in 0..to - from {
      leaving[j]
        == @cords[
          if min(from + j, @exit(from + j)) < from + k { @exit(from + j) } else { from + j }
        ]
    }

    if @crosses[from + k] { leaving.swap(k, k + 1) }
  }

  leaving
}

// The cords that are long enough to go on into the next row, which has this number.
pub fn Row.going_on(self, next: Int) -> List<Cord> { @leaving().filter(cord => cord.reaches(next)) }

// The position in the next row of the cord that leaves this one at `k`, if it goes on.
pub spec fn Row.position_below(self, k: Int, next: Int) -> Int {
  @leaving()[..k].count(cord => cord.reaches(next))
}

// The places by which the cords that go on leave. If a band's last cord has ended, the one before
// it ends the band.
pub fn Row.exits(self, next: Int) -> List<Place> {
  claim result.size == @going_on(next).size
  claim every k, cord in @leaving() {
    if cord.reaches(next) {
      @position_below(k, next) < result.size
        and @going_on(next)[@position_below(k, next)] == cord
        and identical(result[@position_below(k, next)].x, @places[k].x)
    }
  }

  // A cord has a gap after it just if there was one anywhere before the next cord that goes on.
  claim every j, place in result { place.ends_band == @has_gap_after(j, @cords.size, next) }

  prove every k in 0..@cords.size {
    if @leaving()[k].reaches(next) {
      @position_below(k, next) < @going_on(next).size
        and @going_on(next)[@position_below(k, next)] == @leaving()[k]
    }
  } by {
    keeps_its_rank(@leaving(), k, next)
  }

  var exits = List<Place>()
  for k, cord in @leaving() {
    invariant exits.size == @position_below(k, next)
    invariant every j in 0..k {
      if @leaving()[j].reaches(next) {
        @position_below(j, next) < exits.size
          and identical(exits[@position_below(j, next)].x, @places[j].x)
      }
    }

    invariant every j, place in exits { place.ends_band == @has_gap_after(j, k, next) }

    if cord.reaches(next) {
      exits.push(@places[k])
    } else if @places[k].ends_band and not exits.is_empty() {
      exits[exits.size - 1].ends_band = true
    }
  }

  exits
}

// Whether one of the first `count` places ends a band, and `j` is the position below of the last
// cord up to there that goes on.
spec fn Row.has_gap_after(self, j: Int, count: Int, next: Int) -> Bool {
  any m in 0..count {
    @places[m].ends_band and @position_below(m + 1, next) == j + 1
  }
}

proof fn keeps_its_rank(cords: [Cord], k: Int, next: Int) {
  require 0 <= k < cords.size

  spec kept = cords.filter(cord => cord.reaches(next))
  spec rank = cords[..k].count(cord => cord.reaches(next))
  claim if cords[k].reaches(next) { rank < kept.size and kept[rank] == cords[k] }
}

// Cords that go on keep their order.
pub proof fn order_is_kept(row: Row, left: Int, right: Int, next: Int) {
  require 0 <= left < right < row.cords.size and row.leaving()[left].reaches(next)
  claim row.position_below(left, next) < row.position_below(right, next)

  if left + 1 < right { order_is_kept(row, left, right - 1, next) }
}

// The bands, from left to right. Every position is in exactly one of them.
pub fn bands(places: [Place]) -> List<Band> {
  claim result.is_empty() == places.is_empty()
  claim if not result.is_empty() {
    result[0].from == 0 and result[result.size - 1].to == places.size
  }

  claim every b in 1..result.size { result[b].from == result[b - 1].to }
  claim every band in result {
    is_whole(band, places) and is_band(band.from, band.to, places)
  }

  var found = List<Band>(), from = 0
  for k, place in places {
    if place.ends_band or k + 1 == places.size {
      found.push(Band { from, to: k + 1 })
      from = k + 1
    }
  }

  found
}

// Whether there's a gap, or the edge of the page, on both sides of these positions.
spec fn is_whole(band: Band, places: [Place]) -> Bool {
  band.to <= places.size
    and (band.from == 0 or places[band.from - 1].ends_band)
    and (band.to == places.size or places[band.to - 1].ends_band)
}

// Whether these positions are one band, with a gap or an edge on each side and no gap inside.
pub spec fn is_band(from: Int, to: Int, places: [Place]) -> Bool {
  0 <= from < to <= places.size
    and (from == 0 or places[from - 1].ends_band)
    and (to == places.size or places[to - 1].ends_band)
    and every k in from..to - 1 { not places[k].ends_band }
}

// The cords that leave a band are the ones that entered it. So are those of any run of bands, such
// as the two sides of a split, or two bands that are about to merge.
pub proof fn bands_keep_their_cords(row: Row, run: Band) {
  require is_whole(run, row.places)
  claim is_permutation(row.leaving()[run.from..run.to], row.cords[run.from..run.to])

  prove row.leaving()[run.from..run.to] == row.leaving_between(run.from, run.to)
}
