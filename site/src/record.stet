// What it takes to plait a hanging again: how it began, and each tap in its row. The maker needs no
// record, since her calls follow from those.
import bytes { Bytes }
import ./hand { Tool }
import ./hanging { Hanging }
import ./origin { Origin }

// `used` is the tool and its spot. It's none for an undo, or if the tap was refused and only made
// the maker stand aside. `row` is the last that had been plaited.
pub data Tap { row: Size, used: (Tool, F64, F64)?, is_undo: Bool = false }

// `first_stone` is the hand's seed as the hanging began. The plaiting has gone `progress` past
// `row`, and `tool` is in the hand, which settles the dots that are lit.
pub data Record {
  origin: Origin,
  first_stone: u32,
  taps: List<Tap>,
  row: Size,
  progress: F64,
  tool: Tool,
  fingerprint: u32,
}

pub Record is Bytes

// Sums up the rows that are plaited and planned, the stones and the promises. If another device or
// a later planner plaits a record in another way, this shows it.
pub fn fingerprint(hanging: Hanging) -> u32 {
  var sum = Fingerprint {}
  for row in hanging.cloth.rows {
    for k, cord in row.cords {
      place = row.places[k]
      sum.add(((cord.id * 6 + cord.dye) * 4 + Int(place.layer)) * 2 + Int(row.crosses[k]))
      sum.add_distance(place.x)
    }
  }

  for stone in hanging.draft.stones() {
    sum.add(stone.grain)
    for distance in [stone.x, stone.y, stone.radius] { sum.add_distance(distance) }
  }

  for promise in hanging.cloth.promises {
    sum.add(promise.row * 6 + promise.dye)
    sum.add_distance(promise.x)
  }

  sum.value
}

// This is FNV-1a, a number at a time.
type Fingerprint { value: u32 = 0x811c_9dc5 }

fn Fingerprint.add(edit self, number: Int) { @value = (@value ^ u32.wrap(number)) *% 0x0100_0193 }

fn Fingerprint.add_distance(edit self, distance: F64) {
  @add((distance * 64.0).to_int_clamped(-1_000_000, 1_000_000))
}
