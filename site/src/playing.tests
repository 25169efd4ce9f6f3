// Helps a test to plait a hanging and to play in it, without a page.
import random
import ./figures
import ./hand { Tool }
import ./hanging { Hanging }
import ./link
import ./record { Record }
import ./replay { Replay }
import ./wall
import ./world { World }

pub const gold = Tool.color(2)
pub const bead = Tool.stone(:bead)

// The hanging once it's plaited to this row, or else to its end. The maker has no turn.
pub fn plaited(take hanging: Hanging, to: Int? = none) -> Hanging {
  while if to is some(row) { hanging.front_row() < row } else { not hanging.is_finished() } {
    hanging.plait()
  }

  hanging
}

// Plaits this many rows, unless the cords run out first. The maker has her turns.
pub fn plait_rows(edit world: World, count: Int) {
  for _ in 0..count {
    if not world.has_run_out() { world.plait_row() }
  }
}

// Lets time pass as the page does, in frames that each last `frame` seconds.
pub fn run(edit world: World, seconds: Int, frame: F64 = 0.2) {
  count = (F64(seconds) / frame).round().to_int() else panic("a frame takes some time")
  for _ in 0..count { world.step(frame) }
}

pub fn use(edit world: World, tool: Tool, x: F64, y: F64) {
  world.hand.tool = tool
  world.tap(x, y)
}

// Taps near a cord or a stone that's ahead, with any tool.
pub fn tap_at_random(edit world: World, edit rng: random.Rng) {
  number = world.hanging.front_row() + rng.between(0, 130)
  var x = (rng.choice(world.hanging.cloth.rows[number].places)?.x else 190.0) + rng.float()
  var y = wall.y_of(number) + rng.float()
  if rng.chance(0.2) and rng.choice(world.hanging.draft.stones()) is some(stone) {
    (x, y) = (stone.x, stone.y)
  }

  tool: Tool = match rng.below(4) {
    0 => :stone(:pebble)
    1 => :stone(:bead)
    else => :color(rng.below(6))
  }

  use(edit world, tool, x, y) catch _ {}
}

// How many cords the chalk says will pass on each side of the stone that's at this spot.
pub fn figures_at(world: World, x: F64, y: F64) -> List<Size> {
  figures.of(world.hanging, 120)
    .filter(figure => figure.stone.distance_to(x, y) < 0.0)
    .map(figure => figure.count)
}

// Plaits past the last promise, and gives the id of the cord that's in the middle of each flower.
pub fn flowers(edit world: World) -> List<Size> {
  while not world.hanging.draft.requests().is_empty() { world.plait_row() }
  world.hanging.cloth.promises.map(promise => {
    there = world.hanging.cloth.rows[promise.row]
    k = List
        .filled_by(there.cords.size, k => k)
        .first_where(
          k => there.cords[k].dye == promise.dye and (there.places[k].x - promise.x).abs() <= 1.0
        )
      else panic("no cord of that color has come")
    there.cords[k].id
  })
}

// The world that a record opens. It fails with a Flaw, as a replay does.
pub fn replayed(wanted: Record) -> World {
  var replay = Replay(wanted)
  loop {
    if replay.advance() is some(world) { return world }
  }
}

// The same, for the part of a link that follows its #.
pub fn opened(text: Str) -> World { replayed(link.read(text) else panic("it can't be read")) }
