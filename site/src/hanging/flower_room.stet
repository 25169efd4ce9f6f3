// The room that a flower needs, away from the stones and from other flowers.
part of hanging

// Each request keeps this much room around it for its flower.
const flower_room = 4.0

// Whether a stone or a promise leaves no room for a flower at this spot.
pub fn Hanging.is_occupied(self, x: F64, row: Int) -> Bool { @crowd_at(row).occupies(x) }

// The few stones and promises that are near enough to a height to be in a flower's way there.
pub type Crowd { y: F64, stones: List<Stone>, promises: List<Request> }

pub fn Hanging.crowd_at(self, row: Int) -> Crowd {
  y = wall.y_of(row)
  Crowd {
    y,
    stones: @draft.stones_where(stone => (stone.y - y).abs() - stone.radius < flower_room / 2.0),
    promises: @cloth.promises.filter(other => other.distance_to(other.x, y) < flower_room * 2.0),
  }
}

pub fn Crowd.occupies(self, x: F64) -> Bool {
  @stones.any(stone => crowds(stone, x, @y))
    or @promises.any(other => other.distance_to(x, @y) < flower_room * 2.0)
}

// Whether the stone leaves no room for a flower at this spot.
fn crowds(stone: Stone, x: F64, y: F64) -> Bool { stone.distance_to(x, y) < flower_room / 2.0 }

// Whether a new stone would be on the wall, and clear of the other stones and of every flower.
pub fn Hanging.has_room_for(self, stone: Stone) -> Bool {
  stone.is_on_wall()
    and @draft.first_stone_where(other => not stone.is_apart_from(other, 2.0)) is none
    and not @cloth.promises.any(
      request => request.distance_to(stone.x, stone.y) < stone.radius + flower_room
    )
}
