// The rows that are plaited, the rows that are planned after them, and the colors that have been
// promised. Other modules propose rows, and can't break the rules here whatever they propose.
import ./cord { Cord, Dye }
import ./lay
import ./row { Place, Row }
import ./wall

// A cord is at a spot if it's no farther away than this, in cord spacings.
pub const near_enough = 1.0

// Asks for a cord of one color at a spot.
pub data Request { dye: Dye, row: Size, x: F64 }

// A proposal for a row. It can't say which cords are there, since that follows from the row above.
pub data Design { places: List<Place>, crosses: List<Bool> }

// The first `plaited` rows are done for good, and the rest are a plan. Rows are frozen so that a
// new plan can share the old one's past.
pub type Cloth {
  pub readonly hung: List<Cord>,
  pub readonly rows: List<Frozen<Row>>,
  pub readonly plaited: Size,
  pub readonly promises: List<Request>,
} where 1 <= plaited <= rows.size
  claim is_unbroken(@hung, @rows)
  claim is_well_laid(@rows)
  claim every request in @promises { is_met(request, @rows) }

// The cords that enter each row are those that left the row above, in the same order, less those
// that are used up.
spec fn is_unbroken(hung: [Cord], rows: [Frozen<Row>]) -> Bool {
  rows.size >= 1
    and rows[0].cords == hung.filter(cord => cord.reaches(0))
    and every r in 1..rows.size { rows[r].cords == rows[r - 1].going_on(r) }
}

spec fn is_well_laid(rows: [Frozen<Row>]) -> Bool {
  (every row in rows { lay.is_flat(row) }) and every r in 1..rows.size {
    lay.follows(rows[r - 1].exits(r), rows[r].places)
      and lay.leaves_no_wisp(rows[r - 1].exits(r), rows[r].places)
  }
}

// The position in a row of a cord that meets the request, if it were for that row.
pub fn Request.met_at(self, row: Row) -> Size? {
  claim if result is some(k) {
    k < row.cords.size and row.cords[k].dye == @dye and @is_near(row.places[k])
  }

  claim (result is not none) == any k in 0..row.cords.size {
    row.cords[k].dye == @dye and -1.0 <= row.places[k].x - @x <= 1.0
  }

  for k, cord in row.cords {
    if cord.dye == @dye and @is_near(row.places[k]) { return k }
  }

  none
}

pub fn Request.distance_to(self, x: F64, y: F64) -> F64 { (x - @x).hypot(y - wall.y_of(@row)) }

pub fn Request.is_near(self, place: Place) -> Bool { -near_enough <= place.x - @x <= near_enough }

fn is_met(request: Request, rows: [Frozen<Row>]) -> Bool {
  request.row < rows.size and request.met_at(rows[request.row]) is not none
}

// Hangs the cords from the bar. `first` has a place for each one that has any length.
pub fn Cloth.new(take hung: List<Cord>, first: Design) -> Cloth {
  claim result.hung == hung and result.plaited == 1 and result.promises.is_empty()
  claim result.rows.size == 1 and identical(result.rows[0].places, first.places)

  top = Row.new(hung.filter(cord => cord.reaches(0)), first.places, first.crosses)
  if not lay.is_flat(top) { panic("the cords don't hang flat from the bar") }
  Cloth { hung, rows: [Frozen.of(top)], plaited: 1, promises: [] }
}

// Plans one more row. It refuses, and changes nothing, unless the row would be well laid.
pub fn Cloth.extend(edit self, design: Design) -> Bool {
  claim identical(self, Cloth { ..old self, rows: @rows })
  claim @rows.size == old @rows.size + if result { 1 } else { 0 }
  claim if result { identical(@rows[@rows.size - 1].places, design.places) }
  claim every r, before in old @rows { identical(@rows[r], before) }

  add_row(edit @rows, design)
}

fn add_row(edit rows: List<Frozen<Row>>, design: Design) -> Bool {
  above = rows[rows.size - 1]
  exits = above.exits(rows.size)
  if not lay.follows(exits, design.places) { return false }
  if not lay.leaves_no_wisp(exits, design.places) { return false }

  row = Row.new(above.going_on(rows.size), design.places, design.crosses)
  if not lay.is_flat(row) { return false }

  rows.push(Frozen.of(row))
  true
}

// Plaits the next row of the plan.
pub fn Cloth.plait(edit self) {
  require @plaited < @rows.size
  claim identical(self, Cloth { ..old self, plaited: old @plaited + 1 })

  @plaited += 1
}

// Replaces the plan, and promises the request if there is one. It refuses, and changes nothing,
// unless the new plan is well laid, meets that request in a row that's still to come, and keeps
// every promise.
pub fn Cloth.replan(edit self, designs: [Design], request: Request?) -> Bool {
  claim if not result { identical(self, old self) }
  claim @hung == old @hung and @plaited == old @plaited
  claim if result {
    @rows.size == @plaited + designs.size
      and every d, design in designs { identical(@rows[@plaited + d].places, design.places) }
  }

  claim every r in 0..@plaited { identical(@rows[r], (old @rows)[r]) }
  claim if result and request is some(asked) {
    asked.row >= @plaited and is_met(asked, @rows) and identical(@promises, old @promises + [asked])
  } else {
    identical(@promises, old @promises)
  }

  var rows = @rows[..@plaited].list()
  for design in designs {
    if not add_row(edit rows, design) { return false }
  }

  if not @promises.all(promise => is_met(promise, rows)) { return false }
  if request is some(asked) {
    if asked.row < @plaited or not is_met(asked, rows) { return false }
    @promises.push(asked)
  }

  @rows = rows
  true
}

// Takes back the promise at this position. The rows still keep the others.
pub fn Cloth.withdraw(edit self, position: Size) {
  require position < @promises.size
  claim identical(self, Cloth { ..old self, promises: @promises })
  claim identical(@promises, (old @promises)[..position] + (old @promises)[position + 1..])

  _ = @promises.remove(position)
}

// No cord is lost, doubled or changed. Each is in as many rows as its length, and in no more.
pub proof fn every_cord_is_accounted_for(cloth: Cloth, r: Int) {
  require 0 <= r < cloth.rows.size
  claim is_permutation(cloth.rows[r].cords, cloth.hung.filter(cord => cord.length > r))

  if r > 0 { every_cord_is_accounted_for(cloth, r - 1) }
}

// A promise is never kept by conjuring a cord. Every row above it has one of that color that's long
// enough to get there.
pub proof fn promised_cords_come_from_above(cloth: Cloth, promise: Request, r: Int) {
  require any kept in cloth.promises { identical(kept, promise) }
  require 0 <= r <= promise.row
  claim any cord in cloth.rows[r].cords { cord.dye == promise.dye and cord.length > promise.row }

  every_cord_is_accounted_for(cloth, r)
  every_cord_is_accounted_for(cloth, promise.row)
  if promise.met_at(cloth.rows[promise.row]) is some(k) {
    arrived = cloth.rows[promise.row].cords[k]
    prove cloth.hung.filter(cord => cord.length > promise.row).has(arrived)
    prove cloth.hung.filter(cord => cord.length > r).has(arrived)
    prove cloth.rows[r].cords.has(arrived)
  }
}

// Where the cord that enters row r at position k enters the next row.
spec fn Cloth.below(self, r: Int, k: Int) -> Int {
  @rows[r].position_below(@rows[r].exit(k), r + 1)
}

// No cord leaps to a spot. It gets there a few spacings at a time, by a crossing and a drift.
pub proof fn no_cord_leaps(cloth: Cloth, r: Int, k: Int) {
  require 0 <= r < cloth.rows.size - 1
  require 0 <= k < cloth.rows[r].cords.size and cloth.rows[r].cords[k].length > r + 1
  claim cloth.rows[r + 1].cords[cloth.below(r, k)] == cloth.rows[r].cords[k]
  claim (cloth.rows[r + 1].places[cloth.below(r, k)].x - cloth.rows[r].places[k].x).abs() <= 5.001

  spec (above, below) = (cloth.rows[r], cloth.rows[r + 1])
  prove lay.is_flat(above) and lay.is_flat(below) and lay.follows(above.exits(r + 1), below.places)
  prove above.leaving()[above.exit(k)].reaches(r + 1)
  spec (from, via, to) =
    (above.places[k].x, above.places[above.exit(k)].x, below.places[cloth.below(r, k)].x)
  prove 0.0 <= from <= 380.0 and 0.0 <= via <= 380.0 and 0.0 <= to <= 380.0
  prove -2.0 <= to - via <= 2.0
  prove -3.0001 <= via - from <= 3.0001
}

// On the wall, one cord only gets past another by crossing it, when there's no cord between them.
pub proof fn only_neighbors_pass(cloth: Cloth, r: Int, left: Int, right: Int) {
  require 0 <= r < cloth.rows.size - 1 and 0 <= left < right < cloth.rows[r].cords.size
  require cloth.rows[r].cords[left].length > r + 1 and cloth.rows[r].cords[right].length > r + 1

  spec (above, below) = (cloth.rows[r], cloth.rows[r + 1])
  claim above.places[left].x < above.places[right].x
  claim (below.places[cloth.below(r, left)].x >= below.places[cloth.below(r, right)].x)
    == (right == left + 1 and above.crosses[left])

  no_cord_leaps(cloth, r, left)
  no_cord_leaps(cloth, r, right)
  lay.positions_are_in_order(above, left, right)
  if above.exit(left) < above.exit(right) {
    row.order_is_kept(above, above.exit(left), above.exit(right), r + 1)
    lay.positions_are_in_order(below, cloth.below(r, left), cloth.below(r, right))
  } else {
    row.order_is_kept(above, above.exit(right), above.exit(left), r + 1)
    lay.positions_are_in_order(below, cloth.below(r, right), cloth.below(r, left))
  }
}
