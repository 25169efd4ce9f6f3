// What it takes to plait a hanging again: how it began, and each thing that a person did, in its
// row. The maker needs no record, since her calls follow from those.
import bytes { Bytes }
import ./hand { Tool }
import ./hanging { Hanging }
import ./origin { Origin }

// What a person did. A refused tap changes nothing, except that the maker stands aside for it.
pub type Act = accepted_tap(tool: Tool, x: F64, y: F64) | refused_tap | undo

// An act, and the last row that had been plaited then. The other two fields are how links spell the
// act, so they can't change, and only `new` and `act` know them.
pub type Entry { pub readonly row: Size, used: (Tool, F64, F64)?, is_undo: Bool = false }

pub Entry is Bytes

pub fn Entry.new(row: Size, act: Act) -> Entry {
  claim result.row == row and identical(result.act(), act)

  match act {
    :accepted_tap(tool, x, y) => Entry { row, used: (tool, x, y) }
    :refused_tap => Entry { row, used: none }
    :undo => Entry { row, used: none, is_undo: true }
  }
}

pub fn Entry.act(self) -> Act {
  if @is_undo { return :undo }
  (tool, x, y) = @used else return :refused_tap
  :accepted_tap(tool, x, y)
}

// `first_stone` is the hand's seed as the hanging began. The plaiting has gone `progress` past
// `row`, and `tool` is in the hand, which settles the dots that are lit.
pub data Record {
  origin: Origin,
  first_stone: u32,
  log: List<Entry>,
  row: Size,
  progress: F64,
  tool: Tool,
  fingerprint: u32,
}

pub Record is Bytes { log as "taps" }

// Sums up the rows that are plaited and planned, the stones and the promises. If another device or
// a later planner plaits a record in another way, this shows it.
pub fn fingerprint(hanging: Hanging) -> u32 {
  var sum = Fingerprint {}
  for row in hanging.cloth.rows {
    for k, cord in row.cords {
      place = row.places[k]
      sum.add(((cord.id * 6 + cord.dye) * 4 + Int(place.layer)) * 2 + Int(row.crosses[k]))
      sum.add_distance(place.x)
    }
  }

  for stone in hanging.draft.stones() {
    sum.add(stone.grain)
    for distance in [stone.x, stone.y, stone.radius] { sum.add_distance(distance) }
  }

  for promise in hanging.cloth.promises {
    sum.add(promise.row * 6 + promise.dye)
    sum.add_distance(promise.x)
  }

  sum.value
}

// This is FNV-1a, a number at a time.
type Fingerprint { value: u32 = 0x811c_9dc5 }

fn Fingerprint.add(edit self, number: Int) { @value = (@value ^ u32.wrap(number)) *% 0x0100_0193 }

fn Fingerprint.add_distance(edit self, distance: F64) {
  @add((distance * 64.0).to_int_clamped(-1_000_000, 1_000_000))
}
