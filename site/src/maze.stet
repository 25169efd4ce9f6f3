// Where one cord could be in each of the rows ahead. At each meeting it can cross or turn back, so
// that's always a run of neighbors, and it's quick to follow up or down the wall.
import ./cloth { Request }
import ./cord { Cord }
import ./row { Row }
import ./step { Step }

// The positions from `from` up to `to`, which isn't included. There may be none.
pub data Span { from: Int, to: Int }

pub fn Span.size(self) -> Int { max(@to - @from, 0) }

pub fn Span.is_empty(self) -> Bool { @to <= @from }

pub fn Span.within(self, other: Span) -> Span {
  Span { from: max(@from, other.from), to: min(@to, other.to) }
}

// The rows ahead, from the first on. A level is a position among them.
pub type Maze { steps: [Step] }

pub fn Maze.new(steps: [Step]) -> Maze { Maze { steps } }

// The cords as they enter the first level.
pub fn Maze.cords(self) -> [Cord] { @steps[0].row.cords }

pub fn Maze.position_of(self, id: Size) -> Size {
  @cords().find_where(cord => cord.id == id) else panic("the cord has ended")
}

pub fn Maze.level_of(self, request: Request) -> Int { request.row - @steps[0].course.row }

pub fn Maze.row_of(self, request: Request) -> read Row { @steps[@level_of(request)].row }

// Whether the cord with this id meets the request as the rows now are.
pub fn Maze.brings(self, id: Size, request: Request) -> Bool {
  there = @row_of(request)
  k = there.cords.find_where(cord => cord.id == id) else return false
  request.is_near(there.places[k])
}

// The positions in its level at which a cord would meet the request.
pub fn Maze.near(self, request: Request) -> Span {
  places = @row_of(request).places
  from = places.find_where(place => request.is_near(place)) else 0
  Span { from, to: from + places.count(place => request.is_near(place)) }
}

// For each level down to the last request, the positions from which one cord could meet all that
// are still to come. The requests are in order from the top down.
pub fn Maze.ways_to(self, requests: [Request]) -> List<Span> {
  var spans = List<Span>(), left = requests.size - 1, span = @near(requests[left])
  for r in reverse 0..=@level_of(requests[left]) {
    while left > 0 and @level_of(requests[left - 1]) == r {
      left -= 1
      span = span.within(@near(requests[left]))
    }

    spans.push(span)
    if r > 0 { span = @above(span, r) }
  }

  spans.reversed()
}

// The cords that could each meet all the requests, which are of one color.
pub fn Maze.cords_for(self, requests: [Request]) -> List<Cord> {
  (start, last) = (@ways_to(requests)[0], requests[requests.size - 1])
  List
    .filled_by(start.size(), k => @cords()[start.from + k])
    .filter(cord => cord.dye == last.dye and cord.reaches(last.row))
}

// For each of the first `count` levels, where the cord could be and still meet all the requests.
pub fn Maze.ways_of(self, id: Size, requests: [Request], count: Int) -> List<Span> {
  (needed, start) = (@ways_to(requests), @position_of(id))
  var spans = List<Span>(), span = Span { from: start, to: start + 1 }
  for r in 0..count {
    if r > 0 { span = @below(span, r - 1) }
    if r < needed.size { span = span.within(needed[r]) }
    spans.push(span)
  }

  spans
}

// Where a cord that enters level r in this span could enter the next.
fn Maze.below(self, span: Span, r: Int) -> Span {
  left_by = across(@steps[r], span)
  exits = @lasting_exits(r) else return left_by
  Span { from: exits.count(k => k < left_by.from), to: exits.count(k => k < left_by.to) }
}

// Where a cord could enter the level above r, and go on to enter r in this span.
fn Maze.above(self, span: Span, r: Int) -> Span {
  if span.is_empty() { return span }
  exits = @lasting_exits(r - 1) else return across(@steps[r - 1], span)
  across(@steps[r - 1], Span { from: exits[span.from], to: exits[span.to - 1] + 1 })
}

// Where a cord that enters the step in this span could leave it, or the other way around.
fn across(step: Step, span: Span) -> Span {
  if span.is_empty() { return span }
  Span {
    from: min(span.from, step.course.partner(span.from)),
    to: max(span.to, step.course.partner(span.to - 1) + 1),
  }
}

// If any cord ends in level r, these are the positions by which the others leave it.
fn Maze.lasting_exits(self, r: Int) -> List<Int>? {
  count = @steps[r].row.cords.size
  if @steps[r + 1].row.cords.size == count { return none }
  @steps[r].carry_down(List.filled_by(count, exit => exit))
}
