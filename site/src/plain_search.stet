// The plain search, which finds each request a cord of its own.
//
// It must never change, since links and the maker rely on just what it accepts and refuses. Nor
// must what it gets from `route`, or how `Draft.plan` repeats it.
import ./errand { Errand, Unmet }
import ./maze { Maze }
import ./route { Route, Traffic }
import ./step { Step }

// A route for each errand, in their order. It fails with the first that's Unmet. A cord that
// already arrives keeps to its way, and the other routes are found around those.
pub fn routes(errands: [Errand], steps: [Step]) -> List<Route> {
  var traffic = Traffic(steps), kept = List<Route?>(), routed = List<Route>()
  for errand in errands {
    kept.push(errand.arriving.map(courier => traffic.follow(steps, errand.request, courier)))
  }

  for k, errand in errands {
    request = errand.request
    if not Maze(steps).row_of(request).places.any(place => request.is_near(place)) {
      fail Unmet { request, obstacle: :no_band }
    }

    found = kept[k] else traffic.find(steps, request, errand.sent)
    routed.push(found else fail Unmet { request, obstacle: :no_cord })
  }

  routed
}
