// One hanging, from its bar to the end of its last cord: the stones, the cloth and the plan.
import random
import ./cloth { Cloth }
import ./course { Course }
import ./draft
import ./pattern
import ./row { Row }
import ./stones { Stone }
import ./wall
import ./warp

// The plan always runs at least this many rows past the plaiting.
const horizon = 150

// `courses` has one course for the last plaited row, and one for each planned row.
pub type Hanging {
  pub readonly cloth: Cloth,
  pub readonly stones: List<Stone>,
  courses: List<Course>,
}

pub fn Hanging.new(seed: u16) -> Hanging {
  var rng = random.new(seed)
  cords = warp.cut(edit rng)
  top = Course(List.filled(warp.band_count, warp.band_size), seed)
  var hanging = Hanging {
    cloth: Cloth(cords, pattern.design(top, cords)),
    stones: stones.scatter(edit rng, 75.0, wall.y_of(warp.longest - 120)),
    courses: [top],
  }

  hanging.plan_ahead()
  hanging
}

// The last row that has been plaited, and its number.
pub fn Hanging.front(self) -> read Row { @cloth.rows[@front_row()] }
pub fn Hanging.front_row(self) -> Size { @cloth.plaited - 1 }

pub fn Hanging.is_finished(self) -> Bool { @front().cords.is_empty() }

// Plaits one more row.
pub fn Hanging.plait(edit self) {
  @cloth.plait()
  _ = @courses.remove(0)
  @plan_ahead()
}

fn Hanging.plan_ahead(edit self) {
  while @courses.size <= horizon {
    step = draft.step_after(@courses[@courses.size - 1], @cloth.rows[@cloth.rows.size - 1], @stones)
    @cloth.extend(step.design)
    @courses.push(step.course)
  }
}
