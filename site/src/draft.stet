// Works out the rows ahead, for the cloth to accept or refuse.
import ./cloth { Request }
import ./maze { Maze }
import ./pattern
import ./rota { Round }
import ./route { Route, Traffic }
import ./row { Row }
import ./step { Step }
import ./stones { Stone }

// What the rows ahead have to allow for. `requests` are those that haven't been met yet, oldest
// first, and `routes` are the latest that were found for them. Bands bend toward the `lures`, which
// are most of the requests, and set out at once for those that are also `far_lures`. `has_shared`
// is whether the cords have ever had to be shared out.
pub data Draft {
  stones: List<Stone>,

  // No band parts for these of the stones, since the plan already went by them.
  aside: List<Stone> = [],
  requests: List<Request> = [],
  lures: List<Request> = [],
  far_lures: List<Request> = [],
  routes: List<Route> = [],
  has_shared: Bool = false,
}

// A `plain` search finds each request a cord of its own, around the routes that there are. Links
// and the maker rely on just what that accepts and refuses, so it must never change. A `full`
// search begins in the same way, and only goes on where that has failed.
pub type Search = plain | full

// Why a plan couldn't be made for a request.
pub type Obstacle = no_band | no_cord
pub data Unmet { request: Request, obstacle: Obstacle }

pub fn Draft.step_after(self, above: Step) -> Step {
  number = above.course.row + 1
  leaving = above.row.leaving()
  heeded = @stones.filter(stone => not @aside.has(stone))
  course = above.course.next(leaving.map(cord => cord.reaches(number)), heeded, @lures, @far_lures)
  cords = leaving.filter(cord => cord.reaches(number))
  var design = pattern.design(course, cords)

  // The oldest request has the last word.
  for route in reverse @routes { route.guide(edit design, course, cords) }
  Step(Frozen.of(course), Frozen.of(Row(cords, design.places, design.crosses)))
}

// The steps after `front` that meet every request. They go as far as the last of those.
pub fn Draft.plan(edit self, front: Step, search: Search) -> List<Step> {
  claim identical(@stones, old @stones)

  end = @requests.map(request => request.row).max() else 0
  var steps = @steps_to(front, @requests.last()?.row else 0)
  if search == :full and @requests.last() is some(newest) { check_reach(newest, steps) }
  @go_on(edit steps, end - front.course.row)

  // Sending a cord moves others. If one of them then ends in another place, the bands change under
  // the route, and it has to be found again.
  for _ in 0..4 {
    if @first_missed(steps) is none { break }
    @find_routes(steps) catch unmet {
      if search == :plain { fail unmet }
      @routes = @shared_routes(steps) else fail unmet
      @has_shared = true
    }

    steps = @steps_to(front, end)
  }

  if @first_missed(steps) is some(request) { fail Unmet { request, obstacle: :no_cord } }
  steps
}

// Fails if no cord could get to the request even with no promise to keep. That's the usual reason
// for a refusal, and finding it out first saves planning the rest of the wall for each bend.
fn check_reach(request: Request, steps: [Step]) {
  ahead = Maze(steps)
  if ahead.near(request).is_empty() { fail Unmet { request, obstacle: :no_band } }
  if ahead.cords_for([request]).is_empty() { fail Unmet { request, obstacle: :no_cord } }
}

fn Draft.steps_to(self, front: Step, end: Int) -> List<Step> {
  var steps = [@step_after(front)].list()
  @go_on(edit steps, end - front.course.row)
  steps
}

// Adds steps until there are at least this many.
pub fn Draft.go_on(self, edit steps: List<Step>, count: Int) {
  claim steps.size == max(old steps.size, count)

  while steps.size < count { steps.push(@step_after(steps[steps.size - 1])) }
}

// A cord that already arrives keeps to its way, and the other routes are found around those.
fn Draft.find_routes(edit self, steps: [Step]) {
  var traffic = Traffic(steps), kept = List<Route?>(), routes = List<Route>()
  for request in @requests {
    kept.push(@arrival(request, steps).map(courier => traffic.follow(steps, request, courier)))
  }

  for k, request in @requests {
    if not row_of(request, steps).places.any(place => request.is_near(place)) {
      fail Unmet { request, obstacle: :no_band }
    }

    found = kept[k] else traffic.find(steps, request, @courier_for(request))
    routes.push(found else fail Unmet { request, obstacle: :no_cord })
  }

  @routes = routes
}

// Routes in which a cord may serve several requests, and an earlier promise may go another way.
fn Draft.shared_routes(self, steps: [Step]) -> List<Route>? {
  ahead = Maze(steps)
  couriers = @requests.map(request => @arrival(request, steps))
  var rounds =
    (try rota.draw_up(ahead, @requests, couriers)).sorted_by(round => not is_made(round, steps))
  var traffic = Traffic(steps)
  for round in rounds {
    levels = ahead.level_of(round.last()) + 1
    traffic.expect_one_in(ahead.ways_of(round.courier, round.requests, levels))
  }

  // A cord that the others have left no way for has first choice in the next try.
  for _ in 0..4 {
    found = routes_of(rounds, steps, copy traffic)
    if found.size == rounds.size {
      return found
        .flat_map(routes => routes)
        .sorted_by(route => @requests.find(route.request) else panic("it wasn't asked for"))
    }

    stuck = rounds.remove(found.size)
    rounds.insert(0, stuck)
  }

  none
}

// The routes of each round in turn, until one has no way past those before it.
fn routes_of(rounds: [Round], steps: [Step], take traffic: Traffic) -> List<List<Route>> {
  var found = List<List<Route>>()
  for round in rounds {
    last = round.last()
    whole = if is_made(round, steps) and traffic.is_clear_for(steps, last, round.courier) {
      traffic.follow(steps, last, round.courier)
    } else {
      traffic.find(steps, last, round.courier, stops: round.requests) else break
    }

    found.push(round.requests.map(request => whole.as_far_as(request)))
  }

  found
}

// Whether the steps already take the round's cord to all of its requests.
fn is_made(round: Round, steps: [Step]) -> Bool {
  round.requests.all(request => arrives(round.courier, request, steps))
}

fn Draft.courier_for(self, request: Request) -> Size? {
  @routes.first_where(route => route.request == request)?.courier
}

// The id of the cord that these steps bring to the request. Once one has been sent, no other
// counts.
fn Draft.arrival(self, request: Request, steps: [Step]) -> Size? {
  there = row_of(request, steps)
  courier = @courier_for(request) else return request.met_at(there).map(k => there.cords[k].id)
  if arrives(courier, request, steps) { courier } else { none }
}

fn arrives(courier: Size, request: Request, steps: [Step]) -> Bool {
  there = row_of(request, steps)
  k = there.cords.find_where(cord => cord.id == courier) else return false
  request.is_near(there.places[k])
}

// The first request that no cord has been sent for, or whose cord doesn't arrive.
fn Draft.first_missed(self, steps: [Step]) -> Request? {
  @requests.first_where(
    request => @courier_for(request) is none or @arrival(request, steps) is none
  )
}

fn row_of(request: Request, steps: [Step]) -> read Row {
  steps[request.row - steps[0].course.row].row
}

// What each cord that has been sent is still to do.
pub fn Draft.rounds(self) -> List<Round> {
  var served = Map<Size, List<Request>>()
  for route in @routes.sorted_by(route => route.request.row) {
    // A route can outlast a request that's been undone.
    if @requests.has(route.request) { served.get_or_insert(route.courier, []).push(route.request) }
  }

  served.map((courier, requests) => Round { courier, requests })
}

// Forgets the requests that have been met, now that the plaiting has reached this row.
pub fn Draft.pass(edit self, row: Int) {
  @requests.retain(request => request.row > row)
  @lures.retain(request => request.row > row)
  @far_lures.retain(request => request.row > row)
  @routes.retain(route => route.request.row > row)
}

// How the bands bend for a new request.
pub type Bend =
  | toward_it
  | as_before

  // A bend for one request may be what keeps them from another.
  | not_at_all

  // They go from each request straight on to the next, however far that is.
  | from_afar

pub fn Draft.with_request(self, request: Request, bend: Bend) -> Draft {
  var wanted = Draft { ..self, requests: @requests + [request] }
  match bend {
    :toward_it => wanted.lures.push(request)
    :as_before => {}
    :not_at_all => (wanted.lures, wanted.far_lures) = ([], [])
    :from_afar => (wanted.lures, wanted.far_lures) = (wanted.requests, wanted.requests)
  }

  wanted
}

// No band bends toward the request in the result, and no cord is sent to it.
pub fn Draft.without_way_to(self, request: Request) -> Draft {
  Draft {
    ..self,
    lures: @lures.filter(other => other != request),
    far_lures: @far_lures.filter(other => other != request),
    routes: @routes.filter(route => route.request != request),
  }
}
