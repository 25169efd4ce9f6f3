// Works out the rows ahead, for the cloth to accept or refuse.
import ./call { Bend, Call }
import ./cloth { Request }
import ./errand { Errand, Unmet }
import ./maze { Maze }
import ./pattern
import ./plain_search
import ./rota { Round }
import ./route { Route }
import ./row { Row }
import ./sharing_search
import ./step { Step }
import ./stones { Stone }

// A stone on the wall. No band parts for one that `is_aside`, since the plan already went by it.
data Lying { stone: Stone, is_aside: Bool = false }

// What the rows ahead have to allow for. The `calls` are oldest first, and the `routes` are the
// latest that were found for them.
pub type Draft {
  lying: List<Lying>,
  pub readonly calls: List<Call> = [],
  pub readonly routes: List<Route> = [],

  // The fullest search that has ever found its routes. Undoing a call plans again by this one,
  // since links rely on a plan that only ever needed the plain search getting no other.
  pub readonly search_needed: Search = :plain,
}

// Which searches may find the routes: the `plain` one alone, or the `sharing` one as well, wherever
// the plain one fails.
pub type Search = plain | sharing

// Sending a cord moves others. If one of them then ends in another place, the bands change under
// the route, and it has to be found again. The routes are found at most this many times.
const most_passes = 4

pub fn Draft.new(strewn: [Stone]) -> Draft {
  claim identical(result.stones(), strewn.list())

  Draft { lying: strewn.map(stone => Lying { stone }) }
}

// The stones on the wall, in the order in which they came there.
pub fn Draft.stones(self) -> List<Stone> { @lying.map(each => each.stone) }

// These two pick some out without listing them all, since each frame asks dozens of times.
pub fn Draft.stones_where(self, is_wanted: pure fn(Stone) -> Bool) -> List<Stone> {
  @lying.filter_map(each => if is_wanted(each.stone) { each.stone } else { none })
}

pub fn Draft.first_stone_where(self, is_wanted: pure fn(Stone) -> Bool) -> Stone? {
  @lying.first_where(each => is_wanted(each.stone))?.stone
}

pub fn Draft.add_stone(edit self, stone: Stone, is_aside: Bool = false) {
  claim identical(@stones(), old @stones() + [stone])

  @lying.push(Lying { stone, is_aside })
}

pub fn Draft.retain_stones(edit self, stays: pure fn(Stone) -> Bool) {
  claim identical(@stones(), (old @stones()).filter(stays))

  proof filtering_keeps_in_step(@lying, stays)
  @lying.retain(each => stays(each.stone))
}

proof fn filtering_keeps_in_step(lying: [Lying], stays: fn(Stone) -> Bool) {
  claim identical(
    lying.filter(each => stays(each.stone)).map(each => each.stone),
    lying.map(each => each.stone).filter(stays),
  )

  if lying.size > 0 { filtering_keeps_in_step(lying[..lying.size - 1], stays) }
}

pub fn Draft.step_after(self, above: Step) -> Step {
  number = above.course.row + 1
  leaving = above.row.leaving()
  heeded = @lying.filter_map(each => if each.is_aside { none } else { each.stone })
  course = above.course.next(leaving.map(cord => cord.reaches(number)), heeded, @calls)
  cords = leaving.filter(cord => cord.reaches(number))
  var design = pattern.design(course, cords)

  // The oldest request has the last word.
  for route in reverse @routes { route.guide(edit design, course, cords) }
  Step(Frozen.of(course), Frozen.of(Row(cords, design.places, design.crosses)))
}

// The steps after `front` that meet every request, as far as the last of those. It finds the routes
// for them, or fails with a request that's Unmet.
pub fn Draft.plan(edit self, front: Step, search: Search) -> List<Step> {
  claim identical(@stones(), old @stones())

  requests = @requests()
  end = requests.map(request => request.row).max() else 0
  var steps = @steps_to(front, requests.last()?.row else 0)
  if search == :sharing and requests.last() is some(newest) {
    sharing_search.check_reach(newest, steps)
  }

  @go_on(edit steps, end - front.course.row)
  for _ in 0..most_passes {
    errands = @errands_in(steps)
    if errands.all(errand => errand.is_done()) { return steps }
    @find_routes(errands, steps, search)
    steps = @steps_to(front, end)
  }

  missed = @errands_in(steps).first_where(errand => not errand.is_done()) else return steps
  fail Unmet { request: missed.request, obstacle: :no_cord }
}

fn Draft.errands_in(self, steps: [Step]) -> List<Errand> {
  @requests().map(request => {
    sent = @routes.first_where(route => route.request == request)?.courier
    Errand(request, sent, Maze(steps))
  })
}

// If both searches fail, the plain one says why.
fn Draft.find_routes(edit self, errands: [Errand], steps: [Step], search: Search) {
  @routes = plain_search.routes(errands, steps) catch unmet {
    if search == :plain { fail unmet }
    shared = sharing_search.routes(errands, steps) else fail unmet
    @search_needed = :sharing
    shared
  }
}

fn Draft.steps_to(self, front: Step, end: Int) -> List<Step> {
  var steps = [@step_after(front)].list()
  @go_on(edit steps, end - front.course.row)
  steps
}

// Adds steps until there are at least this many.
pub fn Draft.go_on(self, edit steps: List<Step>, count: Int) {
  claim steps.size == max(old steps.size, count)

  while steps.size < count { steps.push(@step_after(steps[steps.size - 1])) }
}

// The requests that haven't been met yet, oldest first.
pub fn Draft.requests(self) -> List<Request> { call.requests_of(@calls) }

// What each cord that has been sent is still to do.
pub fn Draft.rounds(self) -> List<Round> {
  waiting = @requests()
  var served = Map<Size, List<Request>>()
  for route in @routes.sorted_by(route => route.request.row) {
    // A route can outlast a request that's been undone.
    if waiting.has(route.request) { served.get_or_insert(route.courier, []).push(route.request) }
  }

  served.map((courier, requests) => Round { courier, requests })
}

// Forgets the requests that have been met, now that the plaiting has reached this row.
pub fn Draft.pass(edit self, row: Int) {
  @calls.retain(call => call.request.row > row)
  @routes.retain(route => route.request.row > row)
}

pub fn Draft.with_request(self, request: Request, bend: Bend) -> Draft {
  Draft { ..self, calls: call.with_request(@calls, request, bend) }
}

// The request needs no cord any more, but the draft still gives the same rows.
pub fn Draft.withdraw(edit self, request: Request) {
  for edit call in @calls {
    if call.request == request { call.is_withdrawn = true }
  }
}

// No band bends toward the request in the result, and no cord is sent to it.
pub fn Draft.without_way_to(self, request: Request) -> Draft {
  Draft {
    ..self,
    calls: @calls.filter(call => call.request != request),
    routes: @routes.filter(route => route.request != request),
  }
}
