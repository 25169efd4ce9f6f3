import ./cord { Dye }
import ./draft { Draft }
import ./pattern

// The first `count` plaited rows of one band, whose cords have these dyes and one length.
fn steps_of(dyes: [Dye], count: Int, length: Size = 99) -> List<Step> {
  course = Course([dyes.size], 1)
  cords = List.filled_by(dyes.size, k => Cord { id: k, dye: dyes[k], length })
  design = pattern.design(course, cords)
  top = Row(cords, design.places, design.crosses)
  var steps = [Step(Frozen.of(course), Frozen.of(top))].list()
  for _ in 1..50 + count { steps.push(Draft([]).step_after(steps[steps.size - 1])) }

  steps[50..].list()
}

fn request_at(steps: [Step], k: Int, dye: Dye) -> Request {
  last = steps[steps.size - 1]
  Request { dye, row: last.course.row, x: last.row.places[k].x }
}

// The slow and obvious search, which tries both choices at every meeting.
fn can_arrive(steps: [Step], k: Int, request: Request) -> Bool {
  if steps.size == 1 { return (steps[0].row.places[k].x - request.x).abs() <= 1.0 }
  course = steps[0].course
  can_arrive(steps[1..], k, request)
    or (course.meets(k) and can_arrive(steps[1..], k + 1, request))
    or (course.meets(k - 1) and can_arrive(steps[1..], k - 1, request))
}

type Position = Int where 0 <= it < 20
type Rows = Int where 1 <= it <= 10

test "a route is found exactly when some cord of that color can arrive" (
  red: Position,
  goal: Position,
  rows: Rows,
) {
  steps = steps_of(List.filled_by(20, k => if k == red { 1 } else { 0 }), rows)
  start = steps[0].row.cords.find_where(cord => cord.dye == 1) else panic("it was hung")
  request = request_at(steps, goal, 1)
  var traffic = Traffic(steps)
  expect (traffic.find(steps, request, none) is not none) == can_arrive(steps, start, request)
}

test "one cord isn't promised to two places at once" {
  steps = steps_of([0, 0, 0, 1, 0, 0, 0, 0], 20)
  var traffic = Traffic(steps)
  expect traffic.find(steps, request_at(steps, 0, 1), none)?.courier == 3
  expect traffic.find(steps, request_at(steps, 7, 1), none) is none
}

test "a cord that's on its way isn't called off" {
  steps = steps_of(List.filled(8, 0), 20)
  courier = each(0..8)
  var traffic = Traffic(steps)
  expect traffic.find(steps, request_at(steps, 4, 0), courier)?.courier == courier
}
