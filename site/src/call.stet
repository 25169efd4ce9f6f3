// The requests that are still ahead of the plaiting, and how the bands bend for each.
import ./cloth { Request }
import ./wall

// A band starts to make for a `near` call when it's this far above it.
const sight = 110.0

// No band bends for a `slack` call, and the nearest sets out at once for a `far` one.
pub type Pull = slack | near | far

// A call that `is_withdrawn` needs no cord any more. It goes on pulling, since the rows were left
// as they had been planned for it.
pub data Call { request: Request, pull: Pull, is_withdrawn: Bool = false }

// The spots that the bands make for at this height, from the bottom up.
pub fn lures_at(calls: [Call], y: F64) -> List<Request> {
  calls
    .filter_map(call => if call.pulls_at(y) { call.request } else { none })
    .sorted_by(request => -request.row)
}

fn Call.pulls_at(self, y: F64) -> Bool {
  to_go = wall.y_of(@request.row) - y
  match @pull {
    :slack => false
    :near => 0.0 <= to_go <= sight
    :far => 0.0 <= to_go
  }
}

// How the bands bend once there's a new request.
pub type Bend =
  | toward_it
  | as_before

  // A bend for one request may be what keeps them from another.
  | not_at_all

  // They go from each request straight on to the next, however far that is.
  | from_afar

// The calls with one more as the last.
pub fn with_request(calls: [Call], request: Request, bend: Bend) -> List<Call> {
  match bend {
    :toward_it => {
      // A withdrawn call for this very spot may be pulling from afar still.
      is_far = calls.any(call => call.request == request and call.pull == :far)
      calls + [Call { request, pull: if is_far { :far } else { :near } }]
    }
    :as_before => calls + [Call { request, pull: :slack }]
    :not_at_all =>
      (requests_of(calls) + [request]).map(each => Call { request: each, pull: :slack })
    :from_afar => (requests_of(calls) + [request]).map(each => Call { request: each, pull: :far })
  }
}

// The requests that still need a cord.
pub fn requests_of(calls: [Call]) -> List<Request> {
  calls.filter_map(call => if call.is_withdrawn { none } else { call.request })
}
