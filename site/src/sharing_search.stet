// The search that shares the cords out, where the plain one has failed. A cord may serve several
// requests, and an earlier promise may go another way.
import ./cloth { Request }
import ./errand { Errand, Unmet }
import ./maze { Maze }
import ./rota { Round }
import ./route { Route, Traffic }
import ./step { Step }

// The cords choose their ways in at most this many different orders.
const most_orders = 4

// Fails if no cord could get to the request even with no promise to keep. That's the usual reason
// for a refusal, and finding it out first saves planning the rest of the wall for each bend.
pub fn check_reach(request: Request, steps: [Step]) {
  ahead = Maze(steps)
  if ahead.near(request).is_empty() { fail Unmet { request, obstacle: :no_band } }
  if ahead.cords_for([request]).is_empty() { fail Unmet { request, obstacle: :no_cord } }
}

// A route for each errand, in their order, or none if it can't find them all.
pub fn routes(errands: [Errand], steps: [Step]) -> List<Route>? {
  (ahead, requests) = (Maze(steps), errands.map(errand => errand.request))
  var rounds = (try rota.draw_up(
    ahead,
    requests,
    errands.map(errand => errand.arriving),
  )).sorted_by(round => not is_made(round, ahead))
  var traffic = Traffic(steps)
  for round in rounds {
    levels = ahead.level_of(round.last()) + 1
    traffic.expect_one_in(ahead.ways_of(round.courier, round.requests, levels))
  }

  // A cord that the others have left no way for has first choice in the next order.
  for _ in 0..most_orders {
    found = routes_of(rounds, steps, copy traffic)
    if found.size == rounds.size {
      return found
        .flat_map(served => served)
        .sorted_by(route => requests.find(route.request) else panic("it wasn't asked for"))
    }

    stuck = rounds.remove(found.size)
    rounds.insert(0, stuck)
  }

  none
}

// The routes of each round in turn, until one has no way past those before it.
fn routes_of(rounds: [Round], steps: [Step], take traffic: Traffic) -> List<List<Route>> {
  var found = List<List<Route>>()
  for round in rounds {
    last = round.last()
    whole = if is_made(round, Maze(steps)) and traffic.is_clear_for(steps, last, round.courier) {
      traffic.follow(steps, last, round.courier)
    } else {
      traffic.find(steps, last, round.courier, stops: round.requests) else break
    }

    found.push(round.requests.map(request => whole.as_far_as(request)))
  }

  found
}

// Whether the rows ahead already take the round's cord to all of its requests.
fn is_made(round: Round, ahead: Maze) -> Bool {
  round.requests.all(request => ahead.brings(round.courier, request))
}
