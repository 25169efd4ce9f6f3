// How a band's cords are shared between the two sides of a stone.

// A branch that's thinner than this wouldn't look like a braid.
pub const thinnest_branch = 4

// Returns how many cords go left, and how many go right. Room is counted in cords.
pub fn share(cords: Size, left_room: u16, right_room: u16) -> (Size, Size) {
  require cords <= 10_000
  spec room = Int(left_room) + right_room

  // Every cord goes one way or the other.
  claim result.0 + result.1 == cords

  // If the band divides, each side gets its part of the room, to the nearest cord.
  claim if result.0 > 0 and result.1 > 0 { 2 * (result.0 * room - cords * left_room).abs() <= room }

  // It does divide if both parts come to a branch, and it never leaves a wisp.
  claim if room > 0 and cords * min(left_room, right_room) >= thinnest_branch * room {
    result.0 > 0 and result.1 > 0
  }

  claim result.0 == 0 or result.1 == 0 or min(result.0, result.1) >= thinnest_branch

  // The tighter side never gets more cords than the roomier one.
  claim if left_room < right_room { result.0 <= result.1 }
  claim if right_room < left_room { result.1 <= result.0 }

  whole_room = Int(left_room) + right_room
  if whole_room > 0 {
    left = (2 * cords * left_room + whole_room) / (2 * whole_room)
    if thinnest_branch <= left <= cords - thinnest_branch { return (left, cords - left) }
  }

  if left_room > right_room { (cords, 0) } else { (0, cords) }
}

expect share(24, 10, 10) == (12, 12)
expect share(24, 30, 10) == (18, 6)
expect share(24, 1, 30) == (0, 24)
expect share(6, 11, 10) == (6, 0)
expect share(24, 0, 0) == (0, 24)
