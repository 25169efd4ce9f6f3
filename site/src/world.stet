// One hanging after another, as they're watched and played with.
import extra/gestures { Motion }
import ./camera { Camera }
import ./cloth { Request }
import ./dots
import ./hand { Deed, Hand }
import ./hanging { Hanging, Refusal }
import ./history { Move }
import ./maker { Maker }
import ./origin { Origin }
import ./palette { Palette }
import ./record { Act, Entry, Record }
import ./wall

pub table Pace | rows_a_second: F64 {
  paused       | 0.0
  steady       | 5.0
  hurried      | 20.0
}

// The plaiting runs on for this many empty rows, so that the last flowers have time to open.
const run_out = 10

// A finished hanging is shown whole for this long, and then fades into the next, unless it's been
// worked on.
const admiring_seconds = 16.0
const fade_seconds = 1.0

pub const ripple_seconds = 0.8

// A ring that answers a tap. It spreads out from `radius`, or shrinks to it if the tap was refused.
pub data Ripple { x: F64, y: F64, radius: F64, is_refusal: Bool = false, age: F64 = 0.0 }

// A finished hanging is `kept` once a person moves the camera, and stays until they ask for
// another.
pub type Phase = plaiting | admiring(seconds: F64) | kept

pub type World {
  pub readonly hanging: Hanging,
  pub readonly origin: Origin,
  maker: Maker,

  // What a link needs: the hand's seed as this hanging began, and all that a person has done since.
  first_stone: u32,
  pub readonly log: List<Entry> = [],

  // What "Undo" needs: a move for each accepted tap that still stands, oldest first.
  pub readonly moves: List<Move> = [],

  // How many hangings came before this one.
  pub readonly number: Size = 0,
  pub readonly phase: Phase = :plaiting,

  // Whether a person threaded or reopened this hanging, or has had a tap accepted in it.
  pub readonly is_worked_on: Bool,

  // The part of the next row that has been plaited, from 0.0 to 1.0.
  pub readonly progress: F64 = 0.0,

  // How many seconds this hanging has been shown for, and how many times its plan has been changed.
  pub readonly time: F64 = 0.0,
  pub readonly replans: Int = 0,
  pub readonly ripples: List<Ripple> = [],
  pub camera: Camera,
  pub hand: Hand,
  pub readonly pace: Pace,

  // Whether it has been paused ever since it was first shown.
  pub readonly is_waiting: Bool,
}
  // What hangs is what was threaded, for as long as it hangs, and counts as a person's work.
  claim @origin.is_kept_by(@hanging)
  claim if @origin.is_threaded() { @is_worked_on }

  // Whatever can be undone was done in this hanging, and still stands.
  claim history.lead_to(@moves, @hanging.bookmark())
  claim if not @moves.is_empty() { @is_worked_on }

pub fn World.new(seed: u16) -> World {
  World.at(Origin { seed, palette: 0, cords: :first_lot }, Hand())
}

// A hanging that a person has threaded waits for them to place stones.
pub fn World.at(origin: Origin, take hand: Hand) -> World {
  claim result.origin == origin and result.is_worked_on == origin.is_threaded()
  claim result.hanging.cloth.promises.is_empty() and result.moves.is_empty()

  // A color that wasn't threaded gives way to the first that was. Any other tool stays in the hand.
  claim match hand.tool {
    :color(held)
      if origin.is_threaded() and not result.hanging.has_threaded(held) => result.hand.tool
          is :color(chosen)
        and result.hanging.has_threaded(chosen)
        and every cord in result.hanging.cloth.hung { chosen <= cord.dye }
    else => result.hand.tool == hand.tool
  }

  hanging = origin.begun()
  if origin.is_threaded() { hand.keep_to_colors_of(hanging) }
  World {
    maker: Maker(origin.seed, hanging.front_row()),
    hanging,
    origin,
    first_stone: hand.seed,
    is_worked_on: origin.is_threaded(),
    camera: Camera(origin.longest()),
    hand,
    pace: if origin.is_threaded() { :paused } else { :steady },
    is_waiting: origin.is_threaded(),
  }
}

// Puts the next hanging in this one's place, whatever work that loses.
pub fn World.replace(edit self, take next: World) {
  claim identical(self, World { ..next, number: old @number + 1 })

  self = World { ..next, number: @number + 1 }
}

pub fn World.hang_another(edit self) {
  claim @number == old @number + 1 and not @is_worked_on

  pace = if @pace == :paused { Pace.steady } else { @pace }
  @replace(World { ..World.at(@origin.next(), @hand), pace })
}

// Hangs another if that would lose no work, and returns whether it did.
pub fn World.give_way(edit self) -> Bool {
  claim result == not old @is_worked_on
  claim if result { @number == old @number + 1 } else { identical(self, old self) }

  if @is_worked_on { return false }
  @hang_another()
  true
}

// The same, for a hanging that has been made ready.
pub fn World.give_way_to(edit self, next: World) -> Bool {
  claim result == not old @is_worked_on
  claim identical(self, if result { World { ..next, number: old @number + 1 } } else { old self })

  if @is_worked_on { return false }
  @replace(next)
  true
}

pub fn World.palette(self) -> read Palette { palette.all[@origin.palette] }

// Switches to this pace, or back from it to the usual one.
pub fn World.toggle(edit self, pace: Pace) {
  @pace = if @pace == pace { :steady } else { pace }
  @is_waiting = false
}

// The height that the plaiting has reached.
pub fn World.front(self) -> F64 {
  wall.y_of(@hanging.front_row()) + @progress * wall.row_height
}

// How far the picture has faded, from 0.0 to 1.0, between one hanging and the next.
pub fn World.fade(self) -> F64 {
  // A hanging that's been worked on never fades out.
  claim if @is_worked_on and @time >= 1.0 { result == 0.0 }

  out = if @phase is :admiring(seconds) and not @is_worked_on {
    1.0 - (admiring_seconds - seconds) / fade_seconds
  } else {
    0.0
  }

  max(out, if @number > 0 { 1.0 - @time / fade_seconds } else { 0.0 }).clamp(0.0, 1.0)
}

pub fn World.step(edit self, seconds: F64) {
  claim @number != old @number or @hanging.carries_on_from(old @hanging)
  claim @number != old @number or @hanging.keeps_stones_of(old @hanging)
  claim @number == old @number or old @phase is :admiring(_)

  // Neither time nor the maker replaces a hanging that's been worked on, or makes it so.
  claim @is_worked_on == old @is_worked_on
  claim if @is_worked_on { @number == old @number }

  // Nothing that the maker calls can be undone, and no tap of a person's is forgotten.
  claim identical(@moves, old @moves)

  // The maker calls no color in a hanging that a person has threaded.
  claim if old @origin.is_threaded() {
    identical(@hanging.cloth.promises, old @hanging.cloth.promises)
  }

  @time += seconds
  for edit ripple in @ripples { ripple.age += seconds }
  @ripples.retain(ripple => ripple.age < ripple_seconds)
  match copy @phase {
    :plaiting => {
      @plait(seconds * @pace.rows_a_second)
      @camera.follow(@front(), seconds)
    }
    :admiring(_) if @is_worked_on => @camera.stand_back(seconds)
    :admiring(so_far) if so_far >= admiring_seconds and seconds > 0.0 => @hang_another()
    :admiring(so_far) => {
      is_held = @pace == :paused and @fade() == 0.0
      if not is_held { @phase = :admiring(so_far + seconds) }
      @camera.stand_back(seconds)
    }
    :kept => {}
  }
}

fn World.plait(edit self, rows: F64) {
  claim @number == old @number and @hanging.carries_on_from(old @hanging)
  claim @hanging.keeps_stones_of(old @hanging)
  claim if @origin.is_threaded() {
    identical(@hanging.cloth.promises, old @hanging.cloth.promises)
  }

  @progress += rows
  while @progress >= 1.0 and not @has_run_out() {
    @plait_row()
    @progress -= 1.0
  }

  if @has_run_out() {
    @progress = 0.0
    @phase = if @camera.is_following() { :admiring(0.0) } else { :kept }
  }
}

pub fn World.plait_row(edit self) {
  @hanging.plait()
  if @origin.is_threaded() { return }
  if @maker.act(edit @hanging) is some(request) { @show(:ask(request)) }
}

pub fn World.has_run_out(self) -> Bool {
  @hanging.cloth.rows[max(@hanging.front_row() - run_out, 0)].cords.is_empty()
}

pub fn World.record(self) -> Record {
  Record {
    origin: @origin,
    first_stone: @first_stone,
    log: @log,
    row: @hanging.front_row(),
    progress: @progress,
    tool: @hand.tool,
    fingerprint: record.fingerprint(@hanging),
  }
}

// Makes a hanging that has been plaited again ready to show: paused, or else finished.
pub fn World.reopen(edit self, progress: F64) {
  claim @is_worked_on and identical(@hanging, old @hanging)

  @is_worked_on = true
  @time = fade_seconds
  @ripples.clear()
  @is_waiting = not @has_run_out()
  if @is_waiting {
    (@pace, @progress) = (:paused, progress)
  } else {
    (@pace, @phase) = (:steady, :admiring(0.0))
  }
}

// Puts the camera where it would glide to, in a window of this size.
pub fn World.frame(edit self, width: F64, height: F64) {
  long_enough = 60.0
  @camera.resize(width, height)
  if @phase == :plaiting {
    @camera.follow(@front(), long_enough)
  } else {
    @camera.stand_back(long_enough)
  }
}

pub fn World.pan(edit self, motion: Motion) {
  claim identical(@hanging, old @hanging) and @is_worked_on == old @is_worked_on

  @camera.move(motion, @front())
  if @phase != :plaiting { @phase = :kept }
}

// Uses what's in the hand at a spot on the wall, or fails with a Refusal.
pub fn World.tap(edit self, x: F64, y: F64) {
  claim if fails { identical(@hanging, old @hanging) }
  claim @number == old @number and @is_worked_on == (succeeds or old @is_worked_on)
  claim @hanging.carries_on_from(old @hanging)
  claim if succeeds and old @hand.tool is :color(dye) {
    identical(
      @hanging.cloth.promises,
      old @hanging.cloth.promises + [Request { dye, row: max(wall.row_at(y), 0), x }],
    )
  }

  // A tap on a lit dot is never told that something is in the way.
  claim if fails Refusal.occupied and old @hand.tool is :color(dye) {
    every dot in dots.of(old @hanging, dye) {
      if identical(dot.x, x) and dot.row == wall.row_at(y) { not dot.is_lit }
    }
  }

  // A color moves no stone. A stone's tool adds one at the spot, or picks up one that's there.
  // But a call or a drop may take away early the strewn stones that would have gone anyway.
  spec before = old @hanging.draft.stones()
  spec chosen = old @hand.deed_at(x, y, @hanging)
  claim if succeeds {
    match chosen {
      :ask(request) => (old @hanging).leaves(@hanging.draft.stones(), request.row)
      :drop(stone) => (old @hanging).leaves_and_gains(@hanging.draft.stones(), stone)
      :lift(stone) => identical(@hanging.draft.stones(), before.filter(other => other != stone))
    }
  }

  // A stone that no cord has to move for is accepted, if nothing is in its way.
  claim if chosen is :drop(stone) and (old @hanging).goes_by(stone) {
    succeeds == (old @hanging).has_room_for(stone)
  }

  // An accepted tap is the next to be undone, and a refused one never is.
  claim if succeeds {
    identical(@moves, old @moves + [Move { deed: chosen, before: old @hanging.bookmark() }])
  } else {
    identical(@moves, old @moves)
  }

  // The stone that's dropped is settled, and so are any others that were.
  claim if succeeds and chosen is :drop(stone) and stone.is_sensible() {
    @hanging.has_settled(stone)
  }

  claim every stone in before {
    if (old @hanging).plans_past(stone) and chosen != :lift(stone) { @hanging.has_settled(stone) }
  }

  deed = @hand.deed_at(x, y, @hanging)
  move = Move { deed, before: @hanging.bookmark() }
  @hand.perform(deed, edit @hanging) catch refusal {
    @ripples.push(Ripple { x, y, radius: 0.5, is_refusal: true })
    @note_refusal()
    fail refusal
  }

  @moves.push(move)
  @is_worked_on = true
  @note(:accepted_tap(@hand.tool, x, y))
  @show(deed)
}

pub fn World.can_undo(self) -> Bool { not @moves.is_empty() }

// Takes back the newest tap that isn't undone yet, or fails with a Refusal.
pub fn World.undo(edit self) {
  require @can_undo()
  spec newest = (old @moves)[old @moves.size - 1]
  claim if fails { identical(self, old self) }
  claim if succeeds {
    identical(old @moves, @moves + [newest]) and newest.is_undone_in(@hanging, old @hanging)
  }

  // It's said to be too late just when it is. Until then, only a stone can be refused, and only
  // once another row has been plaited.
  claim fails Refusal.plaited == newest.is_overtaken_in(old @hanging)
  claim if fails and not newest.is_overtaken_in(old @hanging) {
    newest.deed is not :ask(_) and @hanging.front_row() > newest.before.front_row
  }

  // The page has words for each of these.
  claim succeeds
    or fails Refusal.plaited
    or fails Refusal.too_close
    or fails Refusal.promised
    or fails Refusal.no_room

  claim identical(@hand, old @hand) and @pace == old @pace
  claim @number == old @number and @is_worked_on

  @moves[@moves.size - 1].take_back(edit @hanging)
  _ = @moves.pop()
  @note(:undo)
  @replans += 1
}

// Logs what a person has done, and has the maker stand aside for it.
fn World.note(edit self, act: Act) {
  @maker.stand_aside(@hanging.front_row())
  @log.push(Entry(@hanging.front_row(), act))
}

// A refused tap makes no difference in a row in which the maker has stood aside already.
pub fn World.note_refusal(edit self) {
  if @log.last()?.row != @hanging.front_row() { @note(:refused_tap) }
}

fn World.show(edit self, done: Deed) {
  @replans += 1
  (x, y, radius) = done.circle()
  @ripples.push(Ripple { x, y, radius })
}

// What a click would try to do, if a mouse is over the part of the wall that isn't plaited.
pub fn World.preview(self) -> Deed? {
  (x, y) = try @hand.hover
  if y < @front() { return none }
  @hand.deed_at(x, y, @hanging)
}
