// Finds a way for a cord to get to a request. Wherever two cords meet they can cross or turn back,
// so the rows ahead are a maze of forks, and a route is a path through it.
import ./cloth { Design, Request }
import ./cord { Cord }
import ./course { Course }
import ./maze { Span }
import ./row { Row }
import ./step { Step }

// The `courier` is the id of the cord that's sent. `exits` has the x at which it should leave each
// row from `first_row` on. Those stay right even if other cords end, which would shift positions.
pub data Route { request: Request, courier: Size, first_row: Size, exits: List<F64> }

// The positions that routes have already been given, row by row. Those that a route is likely to
// need are `straits`, which cost the others a toll.
pub type Traffic { taken: List<List<Bool>>, straits: List<List<Span>> }

pub fn Traffic.new(steps: [Step]) -> Traffic {
  Traffic {
    taken: steps.map(step => List.filled(step.row.cords.size, false)),
    straits: List.filled(steps.size, []),
  }
}

// Notes that some cord will have to keep within these spans, row by row.
pub fn Traffic.expect_one_in(edit self, spans: [Span]) {
  for r, span in spans {
    if span.size() <= 4 { @straits[r].push(span) }
  }
}

// The best way to a position. It entered the row above at `from`, and left it at `exit`.
data Way { cost: Int, from: Int = 0, exit: Int = 0 }

// It would look odd to call off a cord that's on its way, so this outweighs any number of turns.
const cost_of_changing = 10_000

// The route with the fewest turns, which upsets the pattern least. It keeps clear of other routes,
// and later ones will keep clear of it. On its way, it meets each of the `stops` that's above it.
pub fn Traffic.find(
  edit self,
  steps: [Step],
  request: Request,
  courier: Size?,
  stops: [Request] = [],
) -> Route? {
  first = steps[0]
  last = request.row - first.course.row
  var ways: List<List<Way?>> = [starts(first.row.cords, request, courier, @taken[0])]
  for r in 0..last {
    for stop in stops {
      if stop.row == steps[r].course.row { keep_near(edit ways[r], steps[r].row, stop) }
    }

    ways.push(spread(ways[r], steps[r], @taken[r + 1]))
    for strait in @straits[r + 1] { charge_toll(edit ways[r + 1], strait) }
  }

  var k = try best_arrival(ways[last], steps[last].row, request), exits = List<F64>()
  for r in reverse 0..last {
    @taken[r + 1][k] = true
    way = ways[r + 1][k] else panic("a way only leads back to another")
    exits.push(steps[r].row.places[way.exit].x)
    k = way.from
  }

  @taken[0][k] = true
  Route {
    request,
    courier: first.row.cords[k].id,
    first_row: first.course.row,
    exits: exits.reversed(),
  }
}

// The route that the courier already takes in these steps. Later routes will keep clear of it.
pub fn Traffic.follow(edit self, steps: [Step], request: Request, courier: Size) -> Route {
  first_row = steps[0].course.row
  var exits = List<F64>()
  for r, step in steps[..=request.row - first_row] {
    k = step.row.cords.find_where(cord => cord.id == courier) else panic("the courier has ended")
    @taken[r][k] = true
    if step.course.row < request.row { exits.push(step.row.places[step.row.exit(k)].x) }
  }

  Route { request, courier, first_row, exits }
}

// Whether no other route has been given any of the way that the courier takes in these steps.
pub fn Traffic.is_clear_for(self, steps: [Step], request: Request, courier: Size) -> Bool {
  for r, step in steps[..=request.row - steps[0].course.row] {
    k = step.row.cords.find_where(cord => cord.id == courier) else return false
    if @taken[r][k] { return false }
  }

  true
}

// A way can start at any cord that's the right color, is long enough, and isn't spoken for.
fn starts(cords: [Cord], request: Request, courier: Size?, taken: [Bool]) -> List<Way?> {
  List.filled_by(cords.size, k => {
    cord = cords[k]
    if cord.dye != request.dye or not cord.reaches(request.row) or taken[k] { return none }
    Way { cost: if courier == cord.id { 0 } else { cost_of_changing } }
  })
}

// The ways into the next row, from those into this one.
fn spread(ways: [Way?], step: Step, taken: [Bool]) -> List<Way?> {
  course = step.course.value
  ways_out = List.filled_by(ways.size, exit => best_way_out(ways, exit, course.partner(exit)))
  var next = step.carry_down(ways_out)
  for k, is_taken in taken {
    if is_taken { next[k] = none }
  }

  next
}

// A cord gets to an exit by crossing from its partner, or by turning back, which costs a turn.
fn best_way_out(ways: [Way?], exit: Int, partner: Int) -> Way? {
  var best = ways[partner].map(way => Way { cost: way.cost, from: partner, exit })
  if partner != exit and ways[exit] is some(way) {
    turning_back = Way { cost: way.cost + 1, from: exit, exit }
    if best is not some(crossing) or turning_back.cost < crossing.cost { best = turning_back }
  }

  best
}

fn keep_near(edit ways: List<Way?>, row: Row, stop: Request) {
  for k, place in row.places {
    if not stop.is_near(place) { ways[k] = none }
  }
}

// The narrower the strait, the more turns it's worth making to stay out of it.
fn charge_toll(edit ways: List<Way?>, strait: Span) {
  for k in strait.from..strait.to {
    if edit ways[k] is some(way) { way.cost += 256 >> (2 * strait.size()) }
  }
}

fn best_arrival(ways: [Way?], row: Row, request: Request) -> Size? {
  List
    .filled_by(ways.size, k => k)
    .filter(k => ways[k] is not none and request.is_near(row.places[k]))
    .min_by(k => ways[k]?.cost else 0)
}

// The part of the route that leads to one of its stops.
pub fn Route.as_far_as(self, stop: Request) -> Route {
  Route { ..self, request: stop, exits: @exits[..stop.row - @first_row].list() }
}

// Changes a row's design so that the courier keeps to its route, on top of whatever it meets.
pub fn Route.guide(self, edit design: Design, course: Course, cords: [Cord]) {
  claim if course.is_followed_by(old design.places) { course.is_followed_by(design.places) }

  goal = @exits.get(course.row - @first_row) else return
  k = cords.find_where(cord => cord.id == @courier) else return
  partner = course.partner(k)
  design.places[partner].layer = :under
  design.places[k].layer = :raised
  design.crosses[min(k, partner)] =
    (course.places[partner].x - goal).abs() < (course.places[k].x - goal).abs()
}
