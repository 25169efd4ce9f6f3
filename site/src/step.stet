// One of the rows ahead, as the planner sees it.
import ./cloth { Design }
import ./course { Course }
import ./row { Row }

// A row with the course that it follows. Both are frozen, so that a hanging can hand out the steps
// of its plan without copying them.
pub type Step { pub readonly course: Frozen<Course>, pub readonly row: Frozen<Row> }
  claim @course.is_followed_by(@row.places)

pub fn Step.new(take course: Frozen<Course>, take row: Frozen<Row>) -> Step {
  proved require course.is_followed_by(row.places)

  Step { course, row }
}

pub fn Step.design(self) -> Design { Design { places: @row.places, crosses: @row.crosses } }

// Turns a value for each exit from this row into one for each position of the next. An exit leads
// nowhere if the cord that's planned to leave by it has ended. Everything that follows a cord from
// row to row goes by this.
pub fn Step.carry_down<T>(self, take by_exit: List<T>) -> List<T> {
  (row, number_below) = (@row.value, @course.row + 1)
  for exit in reverse 0..row.cords.size {
    if not row.cords[row.exit(exit)].reaches(number_below) { _ = by_exit.remove(exit) }
  }

  by_exit
}
