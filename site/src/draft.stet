// Works out the rows ahead, for the cloth to accept or refuse.
import ./cloth { Design, Request }
import ./pattern
import ./route { Route, Step, Traffic }
import ./row { Row }
import ./stones { Stone }

// What the rows ahead have to allow for. `requests` are those that haven't been met yet, oldest
// first, and `routes` are the latest that were found for them. Bands bend toward the `lures`, which
// are most of the requests.
pub data Draft {
  stones: List<Stone>,
  requests: List<Request> = [],
  lures: List<Request> = [],
  routes: List<Route> = [],
}

// Why a plan couldn't be made for a request.
pub type Obstacle = no_band | no_cord
pub data Unmet { request: Request, obstacle: Obstacle }

pub fn Draft.step_after(self, above: Step) -> Step {
  number = above.course.row + 1
  leaving = above.row.leaving()
  course = above.course.next(leaving.map(cord => cord.reaches(number)), @stones, @lures)
  cords = leaving.filter(cord => cord.reaches(number))
  var design = pattern.design(course, cords)

  // The oldest request has the last word.
  for route in reverse @routes { route.guide(edit design, course, cords) }
  Step(course, Row(cords, design.places, design.crosses))
}

// The steps after `front` that meet every request. They go as far as the last of those.
pub fn Draft.plan(edit self, front: Step) -> List<Step> {
  claim identical(@stones, old @stones)

  end = @requests.map(request => request.row).max() else 0
  var steps = @steps_to(front, end)

  // Sending a cord moves others. If one of them then ends in another place, the bands change under
  // the route, and it has to be found again.
  for _ in 0..4 {
    if @first_missed(steps) is none { break }
    @find_routes(steps)
    steps = @steps_to(front, end)
  }

  if @first_missed(steps) is some(request) { fail Unmet { request, obstacle: :no_cord } }
  steps
}

fn Draft.steps_to(self, front: Step, end: Int) -> List<Step> {
  var steps = [@step_after(front)].list()
  @go_on(edit steps, end - front.course.row)
  steps
}

// Adds steps until there are at least this many.
pub fn Draft.go_on(self, edit steps: List<Step>, count: Int) {
  claim steps.size == max(old steps.size, count)

  while steps.size < count { steps.push(@step_after(steps[steps.size - 1])) }
}

// A cord that already arrives keeps to its way, and the other routes are found around those.
fn Draft.find_routes(edit self, steps: [Step]) {
  var traffic = Traffic(steps), kept = List<Route?>(), routes = List<Route>()
  for request in @requests {
    kept.push(@arrival(request, steps).map(courier => traffic.follow(steps, request, courier)))
  }

  for k, request in @requests {
    if not row_of(request, steps).places.any(place => request.is_near(place)) {
      fail Unmet { request, obstacle: :no_band }
    }

    found = kept[k] else traffic.find(steps, request, @courier_for(request))
    routes.push(found else fail Unmet { request, obstacle: :no_cord })
  }

  @routes = routes
}

fn Draft.courier_for(self, request: Request) -> Size? {
  @routes.first_where(route => route.request == request)?.courier
}

// The id of the cord that these steps bring to the request. Once one has been sent, no other
// counts.
fn Draft.arrival(self, request: Request, steps: [Step]) -> Size? {
  there = row_of(request, steps)
  courier = @courier_for(request) else return request.met_at(there).map(k => there.cords[k].id)
  k = try there.cords.find_where(cord => cord.id == courier)
  if request.is_near(there.places[k]) { courier } else { none }
}

// The first request that no cord has been sent for, or whose cord doesn't arrive.
fn Draft.first_missed(self, steps: [Step]) -> Request? {
  @requests.first_where(
    request => @courier_for(request) is none or @arrival(request, steps) is none
  )
}

fn row_of(request: Request, steps: [Step]) -> read Row {
  steps[request.row - steps[0].course.row].row
}

// Forgets the requests that have been met, now that the plaiting has reached this row.
pub fn Draft.pass(edit self, row: Int) {
  @requests.retain(request => request.row > row)
  @lures.retain(request => request.row > row)
  @routes.retain(route => route.request.row > row)
}

// No band bends toward the request in the result, and no cord is sent to it.
pub fn Draft.without_way_to(self, request: Request) -> Draft {
  Draft {
    ..self,
    lures: @lures.filter(other => other != request),
    routes: @routes.filter(route => route.request != request),
  }
}

pub fn design_of(step: Step) -> Design {
  Design { places: step.row.places, crosses: step.row.crosses }
}
