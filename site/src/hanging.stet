// One hanging, from its bar to the end of its last cord: the stones, the cloth and the plan.
import random
import ./call { Bend }
import ./cloth { Cloth, Request }
import ./cord { Cord, Dye }
import ./course { Course }
import ./draft { Draft, Search }
import ./errand { Unmet }
import ./parting
import ./pattern
import ./row { Row }
import ./step { Step }
import ./stones { Stone }
import ./threading { Threading }
import ./wall
import ./warp

// The plan always runs at least this many rows past the plaiting.
const horizon = 150

// Each request keeps this much room around it for its flower.
const flower_room = 4.0

// Why something that a person asked for can't be done.
pub type Refusal =
  | plaited
  | occupied
  | not_threaded
  | used_up
  | no_band
  | out_of_reach
  | promised
  | too_close
  | no_room

// `courses` has one course for the last plaited row, and one for each planned row.
pub type Hanging {
  pub readonly cloth: Cloth,
  pub readonly draft: Draft,
  pub readonly courses: List<Frozen<Course>>,
}
  claim @courses.size == @cloth.rows.size - @cloth.plaited + 1

  // The bands that are plaited are the ones that the courses chose.
  claim every ahead, course in @courses {
    course.is_followed_by(@cloth.rows[@cloth.plaited - 1 + ahead].places)
  }

  // No cord lies on a stone, in any row that's plaited or planned.
  claim every stone in @draft.stones() { is_passed(stone, @cloth) }

// Nothing has been undone since `before`. The cords and the rows that were plaited are the same,
// the plan is no shorter, and every promise that had been made still stands.
pub spec fn Hanging.carries_on_from(self, before: Hanging) -> Bool {
  @cloth.hung == before.cloth.hung
    and @cloth.plaited >= before.cloth.plaited
    and @cloth.rows.size >= before.cloth.rows.size
    and (every r in 0..before.cloth.plaited { identical(@cloth.rows[r], before.cloth.rows[r]) })
    and @cloth.promises.size >= before.cloth.promises.size
    and every p, promise in before.cloth.promises { identical(@cloth.promises[p], promise) }
}

// The cords and the plaited rows are just those of `before`, whatever has become of the plan.
pub spec fn Hanging.is_plaited_as(self, before: Hanging) -> Bool {
  @cloth.hung == before.cloth.hung
    and @cloth.plaited == before.cloth.plaited
    and every r in 0..@cloth.plaited { identical(@cloth.rows[r], before.cloth.rows[r]) }
}

// The plan runs past the stone, so no row that's added to it can come near.
pub spec fn Hanging.plans_past(self, stone: Stone) -> Bool { stone.is_above(@cloth.rows.size) }

// The stone is on the wall, and the cords have a way past it.
pub spec fn Hanging.has_settled(self, stone: Stone) -> Bool {
  @plans_past(stone) and any kept in @draft.stones() { identical(kept, stone) }
}

// Every stone that was settled still is.
pub spec fn Hanging.keeps_stones_of(self, before: Hanging) -> Bool {
  every stone in before.draft.stones() {
    if before.plans_past(stone) { @has_settled(stone) }
  }
}

pub fn Hanging.new(seed: u16) -> Hanging {
  claim result.cloth.promises.is_empty()

  (cords, strewn) = drawn_by_lot(seed)
  Hanging.of(cords, Course(List.filled(warp.band_count, warp.band_size), seed), strewn)
}

// Hangs a person's cords in place of the seed's.
pub fn Hanging.threaded(seed: u16, threading: Threading) -> Hanging {
  claim result.cloth.hung.map(cord => (Int(cord.dye), Int(cord.length))) == threading.order()
  claim result.cloth.plaited == 1 and result.cloth.promises.is_empty()
  claim every stone in result.draft.stones() {
    threading.is_strewn and any cord in result.cloth.hung { stone.y <= wall.y_of(cord.length) }
  }

  cords = threading.cut()
  strewn = drawn_by_lot(seed).1
    .filter(stone => threading.is_strewn and cords.any(cord => stone.y <= wall.y_of(cord.length)))
  Hanging.of(cords, Course(threading.bands.map(band => band.dyes.size), seed), strewn)
}

fn drawn_by_lot(seed: u16) -> (List<Cord>, List<Stone>) {
  var rng = random.new(seed)
  cords = warp.cut(edit rng)
  (cords, stones.scatter(edit rng, 75.0, wall.y_of(warp.longest - 80)))
}

fn Hanging.of(cords: List<Cord>, top: Course, strewn: [Stone]) -> Hanging {
  claim result.cloth.hung == cords and result.cloth.plaited == 1
  claim result.cloth.promises.is_empty()
  claim every stone in result.draft.stones() {
    any given in strewn { identical(given, stone) }
  }

  hung = Cloth(cords, pattern.design(top, cords))
  var hanging = Hanging {
    cloth: hung,
    draft: Draft(strewn.filter(stone => is_passed(stone, hung))),
    courses: [Frozen.of(top)],
  }

  for _ in 0..horizon { hanging.plan_a_row() }
  hanging
}

// The last row that has been plaited, and its number.
pub fn Hanging.front(self) -> read Row { @cloth.rows[@front_row()] }
pub fn Hanging.front_row(self) -> Size { @cloth.plaited - 1 }

fn Hanging.last_planned_row(self) -> Size { @cloth.rows.size - 1 }

pub fn Hanging.is_finished(self) -> Bool { @front().cords.is_empty() }

pub fn Hanging.has_threaded(self, dye: Dye) -> Bool { @cloth.hung.any(cord => cord.dye == dye) }

// Whether no cord of this dye reaches past the plaited rows.
pub fn Hanging.has_used_up(self, dye: Dye) -> Bool {
  @cloth.hung.all(cord => cord.dye != dye or not cord.reaches(@cloth.plaited))
}

// Plaits one more row, just as it was planned.
pub fn Hanging.plait(edit self) {
  claim @carries_on_from(old self) and @cloth.plaited == old @cloth.plaited + 1
  claim @plans_on_from(old self) and @keeps_stones_of(old self)

  @cloth.plait()
  _ = @courses.remove(0)
  @draft.pass(@front_row())
  if @courses.size <= horizon { @plan_a_row() }
}

// Plaiting can't be refused. So if the cords find no way past a stone, it's taken away as the plan
// gets there, which is long before they do.
fn Hanging.plan_a_row(edit self) {
  claim @cloth.hung == old @cloth.hung and @cloth.plaited == old @cloth.plaited
  claim @cloth.rows.size == old @cloth.rows.size + 1 and @plans_on_from(old self)
  claim @keeps_stones_of(old self)

  step = @draft.step_after(@step(@courses.size - 1))
  if not @cloth.extend(step.design()) { panic("the planner's row isn't well laid") }
  @courses.push(step.course)
  last = @cloth.rows.size - 1
  prove every stone in @draft.stones() {
    if stone.is_above(last) { @plans_past(stone) }
  } by {
    stones.stays_above(stone, last, last + 1)
  }

  @draft.retain_stones(stone => stone.is_clear_of(@cloth.rows[last].places, last))
}

// The plan has only been added to. No stone is new, and none has gone unless the plan's last row
// would run through it.
spec fn Hanging.plans_on_from(self, before: Hanging) -> Bool {
  last = @cloth.rows.size - 1
  identical(@cloth.promises, before.cloth.promises)
    and @cloth.rows.size >= before.cloth.rows.size
    and (every r, planned in before.cloth.rows { identical(@cloth.rows[r], planned) })
    and identical(
      @draft.stones(),
      before.draft.stones().filter(stone => stone.is_clear_of(@cloth.rows[last].places, last)),
    )
}

// The hanging with its plan run on through this row, just as plaiting would run it on. So the
// stones that it has lost would have gone anyway.
fn Hanging.planned_through(self, row: Int) -> Hanging {
  claim result.carries_on_from(self) and result.cloth.plaited == @cloth.plaited
  claim identical(result.cloth.promises, @cloth.promises) and result.keeps_stones_of(self)
  claim result.cloth.rows.size == max(@cloth.rows.size, row + 1)
  claim result.has_lost_only_blockers_of(self)

  var ahead = copy self
  while ahead.cloth.rows.size <= row {
    invariant ahead.has_lost_only_blockers_of(self)

    ahead.plan_a_row()
  }

  ahead
}

// No stone is new, and none has gone unless one of the rows that were added would run through it.
spec fn Hanging.has_lost_only_blockers_of(self, before: Hanging) -> Bool {
  (every stone in @draft.stones() {
    any was in before.draft.stones() { identical(was, stone) }
  })
    and every stone in before.draft.stones() {
      (any kept in @draft.stones() { identical(kept, stone) })
        or any r in before.cloth.rows.size..@cloth.rows.size {
          not stone.is_clear_of(@cloth.rows[r].places, r)
        }
    }
}

// These are the stones that are on the wall, less at most those that would have gone by this row.
pub spec fn Hanging.leaves(self, lying: [Stone], row: Int) -> Bool {
  identical(lying, @draft.stones()) or identical(lying, @planned_through(row).draft.stones())
}

// The same, with a stone that's been dropped as the last.
pub spec fn Hanging.leaves_and_gains(self, lying: [Stone], dropped: Stone) -> Bool {
  identical(lying, @draft.stones() + [dropped])
    or identical(lying, @planned_through(parting.last_row(dropped)).draft.stones() + [dropped])
}

// The step that's this many rows past the front.
pub fn Hanging.step(self, ahead: Int) -> Step {
  Step(@courses[ahead], @cloth.rows[@front_row() + ahead])
}

// The steps of all the planned rows.
pub fn Hanging.steps_ahead(self) -> List<Step> {
  List.filled_by(@courses.size - 1, k => @step(k + 1))
}

// Whether a stone or a promise leaves no room for a flower at this spot.
pub fn Hanging.is_occupied(self, x: F64, row: Int) -> Bool { @crowd_at(row).occupies(x) }

// The few stones and promises that are near enough to a height to be in a flower's way there.
pub type Crowd { y: F64, stones: List<Stone>, promises: List<Request> }

pub fn Hanging.crowd_at(self, row: Int) -> Crowd {
  y = wall.y_of(row)
  Crowd {
    y,
    stones: @draft.stones_where(stone => crowds(stone, stone.x, y)),
    promises: @cloth.promises.filter(other => other.distance_to(other.x, y) < flower_room * 2.0),
  }
}

pub fn Crowd.occupies(self, x: F64) -> Bool {
  @stones.any(stone => crowds(stone, x, @y))
    or @promises.any(other => other.distance_to(x, @y) < flower_room * 2.0)
}

// Whether the stone leaves no room for a flower at this spot.
fn crowds(stone: Stone, x: F64, y: F64) -> Bool { stone.distance_to(x, y) < flower_room / 2.0 }

// One way of planning for a request.
data Attempt { search: Search, bend: Bend }

// A request is planned by the first of these attempts that works, so links rely on their order. A
// band that bends toward the spot usually helps, but may carry the color away from it.
const plain_attempts = [
  Attempt { search: :plain, bend: :toward_it },
  Attempt { search: :plain, bend: :as_before },
]

// If those fail, a person's request gets these, once the plan has been run on to its row.
const fuller_attempts = [
  Attempt { search: :sharing, bend: :toward_it },
  Attempt { search: :sharing, bend: :as_before },
  Attempt { search: :sharing, bend: :not_at_all },
  Attempt { search: :sharing, bend: :from_afar },
]

// If no attempt worked, it has the reason for each.
type Outcome = granted | refused(List<Refusal>)

// Plans to bring a cord to the request, or fails with a Refusal and changes nothing.
pub fn Hanging.ask(edit self, request: Request) {
  claim if fails { identical(self, old self) }
  claim @carries_on_from(old self) and @cloth.plaited == old @cloth.plaited
  claim (old self).leaves(@draft.stones(), request.row) and @keeps_stones_of(old self)
  claim if succeeds { identical(@cloth.promises, old @cloth.promises + [request]) }
  claim if succeeds {
    @cloth.plaited <= request.row < @cloth.rows.size
      and request.met_at(@cloth.rows[request.row]) is not none
  }

  claim fails Refusal.occupied
    == (request.row >= old @cloth.plaited and old @is_occupied(request.x, request.row))

  // Three of the reasons that a person is given say what can never be, and they're true.
  claim if fails Refusal.plaited { request.row < @cloth.plaited }
  claim if fails Refusal.not_threaded {
    every cord in @cloth.hung { cord.dye != request.dye }
  }

  claim if fails Refusal.used_up {
    any cord in @cloth.hung { cord.dye == request.dye }
  }

  claim if fails Refusal.used_up {
    every cord in @cloth.hung { cord.dye != request.dye or cord.length <= request.row }
  }

  @check_request(request)
  if @try_in_turn(request, plain_attempts) is :granted { return }

  var ahead = @planned_through(request.row)
  match ahead.try_in_turn(request, fuller_attempts) {
    :granted => self = ahead

    // A spot isn't too far to bend to until the bands have had all the time that there is.
    :refused(why) => fail if why[0] == :no_band { why[why.size - 1] } else { why[0] }
  }
}

// Asks as the maker does, by the plain attempts alone. Returns whether the request was granted.
pub fn Hanging.ask_plainly(edit self, request: Request) -> Bool {
  claim if not result { identical(self, old self) }
  claim @carries_on_from(old self) and @cloth.plaited == old @cloth.plaited
  claim identical(@draft.stones(), old @draft.stones()) and @keeps_stones_of(old self)
  claim if result { identical(@cloth.promises, old @cloth.promises + [request]) }
  claim if result {
    @cloth.plaited <= request.row < @cloth.rows.size
      and request.met_at(@cloth.rows[request.row]) is not none
      and not old @is_occupied(request.x, request.row)
  }

  @check_request(request) catch _ { return false }
  @try_in_turn(request, plain_attempts) is :granted
}

// Fails with a Refusal if no plan could meet the request.
fn Hanging.check_request(self, request: Request) {
  proof cloth.every_cord_is_accounted_for(@cloth, @front_row())
  if request.row <= @front_row() { fail Refusal.plaited }
  if @is_occupied(request.x, request.row) { fail Refusal.occupied }
  if not @has_threaded(request.dye) { fail Refusal.not_threaded }
  if not @front().cords.any(cord => cord.dye == request.dye and cord.reaches(request.row)) {
    fail Refusal.used_up
  }
}

fn Hanging.try_in_turn(edit self, request: Request, attempts: [Attempt]) -> Outcome {
  var why = List<Refusal>()
  for attempt in attempts {
    @plan_for(request, attempt) catch refusal {
      why.push(refusal)
      continue
    }

    return :granted
  }

  :refused(why)
}

fn Hanging.plan_for(edit self, request: Request, attempt: Attempt) {
  var wanted = @draft.with_request(request, attempt.bend)
  steps = wanted.plan(@step(0), attempt.search) catch Unmet(unmet) {
    if unmet.request != request { fail Refusal.promised }
    fail if unmet.obstacle == :no_band { Refusal.no_band } else { Refusal.out_of_reach }
  }

  @adopt(wanted, steps, request)
}

// Puts a stone in the cords' way, or fails with a Refusal and changes nothing. Links rely on the
// order of what's tried:
//
// 1. The cords part for it.
// 2. It's laid aside, if the plan already goes by it.
// 3. If the plan doesn't reach that far yet, it's run on past the stone, which may take strewn ones
//    away, and then 1 and 2 are tried again.
pub fn Hanging.drop(edit self, stone: Stone) {
  claim if fails { identical(self, old self) }
  claim @carries_on_from(old self) and @cloth.plaited == old @cloth.plaited
  claim identical(@cloth.promises, old @cloth.promises)
  claim if succeeds { (old self).leaves_and_gains(@draft.stones(), stone) }
  claim @keeps_stones_of(old self)
  claim if succeeds and stone.is_sensible() { @has_settled(stone) }

  // Where no cord has to move, only another stone, a promise or the wall's edge can be in the way.
  claim if (old self).goes_by(stone) { succeeds == (old self).has_room_for(stone) }

  @place(stone) catch refusal {
    last = parting.last_row(stone)
    if refusal == :occupied or last < @cloth.rows.size { fail refusal }
    var ahead = @planned_through(last)
    ahead.place(stone)
    self = ahead
  }
}

// The first two tries of a drop, among all the stones that are on the wall.
fn Hanging.place(edit self, stone: Stone) {
  claim if fails { identical(self, old self) }
  claim @carries_on_from(old self) and @cloth.plaited == old @cloth.plaited
  claim identical(@cloth.promises, old @cloth.promises) and @keeps_stones_of(old self)
  claim if succeeds { identical(@draft.stones(), old @draft.stones() + [stone]) }
  claim if succeeds and stone.is_sensible() { @has_settled(stone) }
  claim if (old self).goes_by(stone) { succeeds == (old self).has_room_for(stone) }

  if not @has_room_for(stone) and @goes_by(stone) { fail Refusal.occupied }
  {
    @check_spot(stone)
    @part_for(stone, through: parting.last_row(stone))
  } catch refusal {
    @lay_aside(stone, otherwise: refusal)
  }

  proof parting.wake_ends_below(stone, @cloth.rows.size)
}

// Adds a stone and plans again, at least as far as the row `through`.
fn Hanging.part_for(edit self, stone: Stone, through: Int) {
  var wanted = @draft
  wanted.add_stone(stone)
  var steps = wanted.plan(@step(0), :sharing) catch Unmet(_) { fail Refusal.promised }
  wanted.go_on(edit steps, through - @front_row())
  @adopt(wanted, steps, none)
}

// Adds a stone that the cords couldn't part for, if the plan already goes by it, and leaves the
// plan as it is. Otherwise it fails with the reason why they couldn't.
fn Hanging.lay_aside(edit self, stone: Stone, otherwise: Refusal) {
  claim succeeds == (old self).goes_by(stone) and identical(@cloth, old @cloth)
  claim if succeeds { identical(@draft.stones(), old @draft.stones() + [stone]) }

  if not @goes_by(stone) { fail otherwise }
  @draft.add_stone(stone, is_aside: true)
}

// Fails with a Refusal if the cords couldn't be asked to part for a stone there. It's quick, and it
// settles the size of a pebble, so links rely on it.
pub fn Hanging.check_spot(self, stone: Stone) {
  if stone.y <= wall.y_of(@front_row()) { fail Refusal.plaited }
  if @is_close_to(stone) { fail Refusal.too_close }
  if not @has_room_for(stone) { fail Refusal.occupied }
}

pub fn Hanging.has_room_for(self, stone: Stone) -> Bool {
  stone.fits_among(@draft.stones(), 2.0)
    and not @cloth.promises.any(
      request => request.distance_to(stone.x, stone.y) < stone.radius + flower_room
    )
}

// Whether the stone is wholly below the plaiting, and the plan already runs past it without a
// touch.
pub fn Hanging.goes_by(self, stone: Stone) -> Bool {
  not @has_reached(stone)
    and parting.last_row(stone) < @cloth.rows.size
    and is_passed(stone, @cloth)
}

// Whether the cords would have to hurry to part for the stone.
fn Hanging.is_close_to(self, stone: Stone) -> Bool {
  stone.y - wall.y_of(@front_row()) < parting.lead(stone) * 0.75
}

pub fn Hanging.has_reached(self, stone: Stone) -> Bool {
  stone.y - stone.radius <= wall.y_of(@front_row())
}

// Takes a stone away, or fails with a Refusal and changes nothing.
pub fn Hanging.lift(edit self, stone: Stone) {
  claim if fails { identical(self, old self) }
  claim @carries_on_from(old self) and @cloth.plaited == old @cloth.plaited
  claim identical(@cloth.promises, old @cloth.promises)
  claim if succeeds {
    identical(@draft.stones(), (old @draft.stones()).filter(other => other != stone))
  }

  claim every other in old @draft.stones() {
    if other != stone and (old self).plans_past(other) { @has_settled(other) }
  }

  claim fails Refusal.plaited == (old self).has_reached(stone)

  if @has_reached(stone) { fail Refusal.plaited }

  var wanted = @draft
  wanted.retain_stones(other => other != stone)
  steps = wanted.plan(@step(0), :sharing) catch Unmet(_) { fail Refusal.promised }
  @adopt(wanted, steps, none)
}

// Takes back the promise at this position, or fails and changes nothing if its row is plaited.
pub fn Hanging.withdraw(edit self, position: Size) {
  require position < @cloth.promises.size
  spec before = old @cloth.promises
  claim fails == (before[position].row < old @cloth.plaited)
  claim if fails { identical(self, old self) }
  claim if succeeds {
    identical(@cloth.promises, before[..position] + before[position + 1..])
  }

  claim identical(@draft.stones(), old @draft.stones()) and @keeps_stones_of(old self)
  claim @is_plaited_as(old self)

  request = @cloth.promises[position]
  if request.row <= @front_row() { fail Refusal.plaited }
  @cloth.withdraw(position)
  @draft.withdraw(request)

  // If another promise now depends on the way that was made for this one, the rows stay as they
  // are.
  var wanted = @draft.without_way_to(request)
  steps = wanted.plan(@step(0), wanted.search_needed) catch Unmet(_) { return }

  @adopt(wanted, steps, none) catch _ {}
}

// Puts back a stone that was lifted, or fails with a Refusal and changes nothing. It has lain there
// before, so it isn't asked for the margins that a new one has to leave.
pub fn Hanging.put_back(edit self, stone: Stone) {
  claim if fails { identical(self, old self) }
  claim @carries_on_from(old self) and @cloth.plaited == old @cloth.plaited
  claim identical(@cloth.promises, old @cloth.promises)
  claim if succeeds { identical(@draft.stones(), old @draft.stones() + [stone]) }
  claim @keeps_stones_of(old self)
  claim fails Refusal.plaited == (old self).has_reached(stone)
  claim if (old self).goes_by(stone) { succeeds or fails Refusal.promised }

  if @has_reached(stone) { fail Refusal.plaited }
  if @cloth.promises.any(request => crowds(stone, request.x, wall.y_of(request.row))) {
    fail Refusal.promised
  }

  @part_for(stone, through: @last_planned_row()) catch refusal {
    is_hurried = refusal == :no_room and @is_close_to(stone)
    @lay_aside(stone, otherwise: if is_hurried { :too_close } else { refusal })
  }
}

// All that a plan follows from. Its rows take megabytes, so they're worked out again when needed.
pub data Bookmark { front_row: Size, rows_ahead: Size, draft: Draft, promises: List<Request> }

// How many rows were plaited or planned.
pub spec fn Bookmark.planned(self) -> Int { @front_row + 1 + @rows_ahead }

pub fn Hanging.bookmark(self) -> Bookmark {
  claim identical(result.draft, @draft) and identical(result.promises, @cloth.promises)
  claim result.front_row == @cloth.plaited - 1 and result.planned() == @cloth.rows.size

  Bookmark {
    front_row: @front_row(),
    rows_ahead: @cloth.rows.size - @cloth.plaited,
    draft: @draft,
    promises: @cloth.promises,
  }
}

// Goes back to a plan that it had in this row, when it had at most one promise less.
pub fn Hanging.return_to(edit self, mark: Bookmark) {
  spec kept = mark.promises.size
  proved require mark.front_row == @front_row() and kept <= @cloth.promises.size <= kept + 1
  proved require identical(@cloth.promises[..kept], mark.promises)
  claim identical(@bookmark(), mark) and @is_plaited_as(old self)

  var steps = [@step(0)].list()
  mark.draft.go_on(edit steps, mark.rows_ahead + 1)
  _ = steps.remove(0)
  if @cloth.promises.size > mark.promises.size { @cloth.withdraw(mark.promises.size) }
  @lay_out(mark.draft, steps, none) catch _ {
    panic("a draft doesn't give the plan that it gave before")
  }
}

// Takes a new plan, whose steps it carries on at least as far as the old one's went.
fn Hanging.adopt(edit self, take wanted: Draft, take steps: List<Step>, request: Request?) {
  claim if fails { identical(self, old self) }
  claim @carries_on_from(old self) and @cloth.plaited == old @cloth.plaited
  claim succeeds or fails Refusal.promised or fails Refusal.no_room
  claim if succeeds {
    identical(@draft.stones(), wanted.stones()) and @cloth.rows.size >= @cloth.plaited + steps.size
  }

  claim every stone in old @draft.stones() {
    if (old self).plans_past(stone) { @plans_past(stone) }
  }

  claim if succeeds and request is some(asked) {
    @cloth.plaited <= asked.row < @cloth.rows.size
      and asked.met_at(@cloth.rows[asked.row]) is not none
      and identical(@cloth.promises, old @cloth.promises + [asked])
  } else {
    identical(@cloth.promises, old @cloth.promises)
  }

  // The plan is never cut short, or a stone that it had found a way past might be left with none.
  wanted.go_on(edit steps, max(@last_planned_row() - @front_row(), horizon))
  prove every stone in @draft.stones() {
    if @plans_past(stone) { stone.is_above(@cloth.plaited + steps.size) }
  } by {
    stones.stays_above(stone, @cloth.rows.size, @cloth.plaited + steps.size)
  }

  @lay_out(wanted, steps, request)
}

// Makes these steps the plan, and this their draft. The cloth has the last word on any plan, so it
// may fail with a Refusal, and then it changes nothing.
fn Hanging.lay_out(edit self, take wanted: Draft, steps: [Step], request: Request?) {
  var replanned = @cloth
  if not replanned.replan(steps.map(Step.design), request) { fail Refusal.promised }
  if not wanted.stones().all(stone => is_passed(stone, replanned)) { fail Refusal.no_room }

  @cloth = replanned
  @draft = wanted
  @courses.truncate(1)
  for step in steps { @courses.push(step.course) }
}

fn is_passed(stone: Stone, cloth: Cloth) -> Bool {
  claim result == every number, row in cloth.rows { stone.is_clear_of(row.places, number) }

  for number, row in cloth.rows {
    if not stone.is_clear_of(row.places, number) { return false }
  }

  true
}
