// Shares requests among the cords, when there aren't enough for each to have its own. A request is
// served by a cord that comes straight from the plaiting, or that goes on from an earlier request.
import ./cloth { Request }
import ./maze { Maze }

// The requests that one cord serves, from the top down. `courier` is its id.
pub data Round { courier: Size, requests: List<Request> }

pub fn Round.last(self) -> Request { @requests[@requests.size - 1] }

// A cord's position in the first level, or the number of a request.
type Stop = start(Size) | request(Size)

// `couriers` has the cord that the plan already brings to each request, if any. Those are changed
// only to make room for the others. It doesn't ask whether the cords would be in each other's way.
pub fn draw_up(maze: Maze, requests: [Request], couriers: [Size?]) -> List<Round>? {
  var rota = Rota { maze, requests, couriers }
  for r in List.filled_by(requests.size, r => r).sorted_by(r => requests[r].row) {
    if couriers[r] is some(id) { rota.append(r, id) }
  }

  for r, courier in couriers {
    if courier is none and not rota.fit_in(r) { return none }
  }

  rota.rounds()
}

// `next` has the request that a cord goes to from each stop.
type Rota { maze: read Maze, requests: [Request], couriers: [Size?], next: Map<Stop, Size> = Map() }

fn Rota.append(edit self, r: Size, courier: Size) {
  var last = Stop.start(@maze.position_of(courier))
  while @next.get(last) is some(later) { last = :request(later) }
  @next[last] = r
}

// Gives a request a stop to be served from. It may take another's, which then needs one in turn, so
// this is the usual search for a matching, with the fewest changes first.
fn Rota.fit_in(edit self, newcomer: Size) -> Bool {
  // For each request that might be displaced, the stop that it would lose, and which would take it.
  var displaced = Map<Size, (Stop, Size)>(), waiting = Deque<Size>()
  waiting.push_back(newcomer)
  while waiting.pop_front() is some(r) {
    for stop in @stops_before(r) {
      holder = @next.get(stop) else {
        var change = some((stop, r))
        while change is some((taken, taker)) {
          @next[taken] = taker
          change = displaced.get(taker)
        }

        return true
      }

      if not displaced.has(holder) {
        displaced[holder] = (stop, r)
        waiting.push_back(holder)
      }
    }
  }

  false
}

// The stops from which a cord of the right color and length can get to a request.
fn Rota.stops_before(self, r: Size) -> List<Stop> {
  (wanted, cords) = (@requests[r], @maze.cords())
  spans = @maze.ways_to([wanted])
  var stops = List<Stop>()
  for k in spans[0].from..spans[0].to {
    if cords[k].dye == wanted.dye and cords[k].reaches(wanted.row) { stops.push(:start(k)) }
  }

  for e, earlier in @requests {
    if earlier.dye != wanted.dye or earlier.row >= wanted.row { continue }
    if spans[@maze.level_of(earlier)].within(@maze.near(earlier)).is_empty() { continue }
    if @couriers[e] is not some(id) or cords[@maze.position_of(id)].reaches(wanted.row) {
      stops.push(:request(e))
    }
  }

  stops
}

fn Rota.rounds(self) -> List<Round> {
  var rounds = List<Round>()
  for k, cord in @maze.cords() {
    var stop = Stop.start(k), served = List<Request>()
    while @next.get(stop) is some(r) {
      served.push(@requests[r])
      stop = :request(r)
    }

    if not served.is_empty() { rounds.push(Round { courier: cord.id, requests: served }) }
  }

  rounds
}
