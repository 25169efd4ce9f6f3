// One hanging, from its bar to the end of its last cord: the stones, the cloth and the plan. This
// file hangs and plaits it, and its parts have what a person or the maker can do to it.
import random
import ./call { Bend }
import ./cloth { Cloth, Request }
import ./cord { Cord, Dye }
import ./course { Course }
import ./draft { Draft, Search }
import ./errand { Unmet }
import ./parting
import ./pattern
import ./row { Row }
import ./step { Step }
import ./stones { Stone }
import ./threading { Threading }
import ./wall
import ./warp

part hanging/calling, hanging/placing, hanging/flower_room
part hanging/undoing, hanging/bookmarks, hanging/replanning

// The plan always runs at least this many rows past the plaiting.
const horizon = 150

// Why something that a person asked for can't be done.
pub type Refusal =
  | plaited
  | occupied
  | not_threaded
  | used_up
  | no_band
  | out_of_reach
  | promised
  | too_close
  | no_room

// `courses` has one course for the last plaited row, and one for each planned row.
pub type Hanging {
  pub readonly cloth: Cloth,
  pub readonly draft: Draft,
  pub readonly courses: List<Frozen<Course>>,
}
  claim @courses.size == @cloth.rows.size - @cloth.plaited + 1

  // The bands that are plaited are the ones that the courses chose.
  claim every ahead, course in @courses {
    course.is_followed_by(@cloth.rows[@cloth.plaited - 1 + ahead].places)
  }

  // No cord lies on a stone, in any row that's plaited or planned.
  claim every stone in @draft.stones() { is_passed(stone, @cloth) }

// Nothing has been undone since `before`. The cords and the rows that were plaited are the same,
// the plan is no shorter, and every promise that had been made still stands.
pub spec fn Hanging.carries_on_from(self, before: Hanging) -> Bool {
  @cloth.hung == before.cloth.hung
    and @cloth.plaited >= before.cloth.plaited
    and @cloth.rows.size >= before.cloth.rows.size
    and (every r in 0..before.cloth.plaited { identical(@cloth.rows[r], before.cloth.rows[r]) })
    and @cloth.promises.size >= before.cloth.promises.size
    and every p, promise in before.cloth.promises { identical(@cloth.promises[p], promise) }
}

// The cords and the plaited rows are just those of `before`, whatever has become of the plan.
pub spec fn Hanging.is_plaited_as(self, before: Hanging) -> Bool {
  @cloth.hung == before.cloth.hung
    and @cloth.plaited == before.cloth.plaited
    and every r in 0..@cloth.plaited { identical(@cloth.rows[r], before.cloth.rows[r]) }
}

// The plan runs past the stone, so no row that's added to it can come near.
pub spec fn Hanging.plans_past(self, stone: Stone) -> Bool { stone.is_above(@cloth.rows.size) }

// The stone is on the wall, and the cords have a way past it.
pub spec fn Hanging.has_settled(self, stone: Stone) -> Bool {
  @plans_past(stone) and any kept in @draft.stones() { identical(kept, stone) }
}

// Every stone that was settled still is.
pub spec fn Hanging.keeps_stones_of(self, before: Hanging) -> Bool {
  every stone in before.draft.stones() {
    if before.plans_past(stone) { @has_settled(stone) }
  }
}

pub fn Hanging.new(seed: u16) -> Hanging {
  claim result.cloth.promises.is_empty()

  (cords, strewn) = drawn_by_lot(seed)
  Hanging.of(cords, Course(List.filled(warp.band_count, warp.band_size), seed), strewn)
}

// Hangs a person's cords in place of the seed's.
pub fn Hanging.threaded(seed: u16, threading: Threading) -> Hanging {
  claim result.cloth.hung.map(cord => (Int(cord.dye), Int(cord.length))) == threading.order()
  claim result.cloth.plaited == 1 and result.cloth.promises.is_empty()
  claim every stone in result.draft.stones() {
    threading.is_strewn and any cord in result.cloth.hung { stone.y <= wall.y_of(cord.length) }
  }

  cords = threading.cut()
  strewn = drawn_by_lot(seed).1
    .filter(stone => threading.is_strewn and cords.any(cord => stone.y <= wall.y_of(cord.length)))
  Hanging.of(cords, Course(threading.bands.map(band => band.dyes.size), seed), strewn)
}

fn drawn_by_lot(seed: u16) -> (List<Cord>, List<Stone>) {
  var rng = random.new(seed)
  cords = warp.cut(edit rng)
  (cords, stones.scatter(edit rng, 75.0, wall.y_of(warp.longest - 80)))
}

fn Hanging.of(cords: List<Cord>, top: Course, strewn: [Stone]) -> Hanging {
  claim result.cloth.hung == cords and result.cloth.plaited == 1
  claim result.cloth.promises.is_empty()
  claim every stone in result.draft.stones() {
    any given in strewn { identical(given, stone) }
  }

  hung = Cloth(cords, pattern.design(top, cords))
  var hanging = Hanging {
    cloth: hung,
    draft: Draft(strewn.filter(stone => is_passed(stone, hung))),
    courses: [Frozen.of(top)],
  }

  for _ in 0..horizon { hanging.plan_a_row() }
  hanging
}

// The last row that has been plaited, and its number.
pub fn Hanging.front(self) -> read Row { @cloth.rows[@front_row()] }
pub fn Hanging.front_row(self) -> Size { @cloth.plaited - 1 }

fn Hanging.last_planned_row(self) -> Size { @cloth.rows.size - 1 }

pub fn Hanging.is_finished(self) -> Bool { @front().cords.is_empty() }

pub fn Hanging.has_threaded(self, dye: Dye) -> Bool { @cloth.hung.any(cord => cord.dye == dye) }

// Whether no cord of this dye reaches past the plaited rows.
pub fn Hanging.has_used_up(self, dye: Dye) -> Bool {
  @cloth.hung.all(cord => cord.dye != dye or not cord.reaches(@cloth.plaited))
}

// Plaits one more row, just as it was planned.
pub fn Hanging.plait(edit self) {
  claim @carries_on_from(old self) and @cloth.plaited == old @cloth.plaited + 1
  claim @plans_on_from(old self) and @keeps_stones_of(old self)

  @cloth.plait()
  _ = @courses.remove(0)
  @draft.pass(@front_row())
  if @courses.size <= horizon { @plan_a_row() }
}

// Plaiting can't be refused. So if the cords find no way past a stone, it's taken away as the plan
// gets there, which is long before they do.
fn Hanging.plan_a_row(edit self) {
  claim @cloth.hung == old @cloth.hung and @cloth.plaited == old @cloth.plaited
  claim @cloth.rows.size == old @cloth.rows.size + 1 and @plans_on_from(old self)
  claim @keeps_stones_of(old self)

  step = @draft.step_after(@step(@courses.size - 1))
  if not @cloth.extend(step.design()) { panic("the planner's row isn't well laid") }
  @courses.push(step.course)
  last = @cloth.rows.size - 1
  prove every stone in @draft.stones() {
    if stone.is_above(last) { @plans_past(stone) }
  } by {
    stones.stays_above(stone, last, last + 1)
  }

  @draft.retain_stones(stone => stone.is_clear_of(@cloth.rows[last].places, last))
}

// The plan has only been added to. No stone is new, and none has gone unless the plan's last row
// would run through it.
spec fn Hanging.plans_on_from(self, before: Hanging) -> Bool {
  last = @cloth.rows.size - 1
  identical(@cloth.promises, before.cloth.promises)
    and @cloth.rows.size >= before.cloth.rows.size
    and (every r, planned in before.cloth.rows { identical(@cloth.rows[r], planned) })
    and identical(
      @draft.stones(),
      before.draft.stones().filter(stone => stone.is_clear_of(@cloth.rows[last].places, last)),
    )
}

// The step that's this many rows past the front.
pub fn Hanging.step(self, ahead: Int) -> Step {
  Step(@courses[ahead], @cloth.rows[@front_row() + ahead])
}

// The steps of all the planned rows.
pub fn Hanging.steps_ahead(self) -> List<Step> {
  List.filled_by(@courses.size - 1, k => @step(k + 1))
}

fn is_passed(stone: Stone, cloth: Cloth) -> Bool {
  claim result == every number, row in cloth.rows { stone.is_clear_of(row.places, number) }

  for number, row in cloth.rows {
    if not stone.is_clear_of(row.places, number) { return false }
  }

  true
}
