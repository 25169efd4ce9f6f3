// What a search for routes starts from, and why it may fail.
import ./cloth { Request }
import ./maze { Maze }

// How a request stands in the rows ahead. `sent` is the id of the cord that has a route to it, and
// `arriving` is the id of the one that those rows bring there.
pub data Errand { request: Request, sent: Size?, arriving: Size? }

// Once a cord has been sent, no other counts as arriving.
pub fn Errand.new(request: Request, sent: Size?, ahead: Maze) -> Errand {
  there = ahead.row_of(request)
  arriving = match sent {
    some(courier) => if ahead.brings(courier, request) { sent } else { none }
    none => request.met_at(there).map(k => there.cords[k].id)
  }

  Errand { request, sent, arriving }
}

pub fn Errand.is_done(self) -> Bool { @sent is not none and @arriving is not none }

// Why no route could be found for a request.
pub type Obstacle = no_band | no_cord
pub data Unmet { request: Request, obstacle: Obstacle }
