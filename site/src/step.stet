// One of the rows ahead, as the planner sees it.
import ./cloth { Design }
import ./course { Course }
import ./row { Row }

// A row with the course that it follows. Both are frozen, so that a hanging can hand out the steps
// of its plan without copying them.
pub type Step { pub readonly course: Frozen<Course>, pub readonly row: Frozen<Row> }
  claim @course.is_followed_by(@row.places)

pub fn Step.new(take course: Frozen<Course>, take row: Frozen<Row>) -> Step {
  proved require course.is_followed_by(row.places)

  Step { course, row }
}

pub fn Step.design(self) -> Design { Design { places: @row.places, crosses: @row.crosses } }

// A value for each position of the next row, made from the position by which its cord leaves this
// one. An exit leads nowhere if the cord that's planned to leave by it has ended. Everything that
// follows a cord from row to row goes by this.
pub fn Step.carry_down<T>(self, from_exit: fn(Int) -> T) -> List<T> {
  var next = List<T>()
  for exit in 0..@row.cords.size {
    if @row.cords[@row.exit(exit)].reaches(@course.row + 1) { next.push(from_exit(exit)) }
  }

  next
}
