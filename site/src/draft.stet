// Works out rows, one after another, for the cloth to accept or refuse.
import ./cloth { Design }
import ./course { Course }
import ./pattern
import ./row { Row }
import ./stones { Stone }

// A row as it's proposed, with the course that the next one goes on from.
pub data Step { course: Course, design: Design }

// The step after the one that made the row `above`.
pub fn step_after(course: Course, above: Row, stones: [Stone]) -> Step {
  number = course.row + 1
  leaving = above.leaving()
  next = course.next(leaving.map(cord => cord.reaches(number)), stones)
  Step { course: next, design: pattern.design(next, above.going_on(number)) }
}
