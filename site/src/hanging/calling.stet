// Calling a color to a spot.
part of hanging

// One way of planning for a request.
data Attempt { search: Search, bend: Bend }

// A request is planned by the first of these attempts that works, so links rely on their order. A
// band that bends toward the spot usually helps, but may carry the color away from it.
const plain_attempts = [
  Attempt { search: :plain, bend: :toward_it },
  Attempt { search: :plain, bend: :as_before },
]

// If those fail, a person's request gets these, once the plan has been run on to its row.
const fuller_attempts = [
  Attempt { search: :sharing, bend: :toward_it },
  Attempt { search: :sharing, bend: :as_before },
  Attempt { search: :sharing, bend: :not_at_all },
  Attempt { search: :sharing, bend: :from_afar },
]

// If no attempt worked, it has the reason for each.
type Outcome = granted | refused(List<Refusal>)

// Plans to bring a cord to the request, or fails with a Refusal and changes nothing.
pub fn Hanging.ask(edit self, request: Request) {
  claim if fails { identical(self, old self) }
  claim @carries_on_from(old self) and @cloth.plaited == old @cloth.plaited
  claim (old self).leaves(@draft.stones(), request.row) and @keeps_stones_of(old self)
  claim if succeeds { identical(@cloth.promises, old @cloth.promises + [request]) }
  claim if succeeds {
    @cloth.plaited <= request.row < @cloth.rows.size
      and request.met_at(@cloth.rows[request.row]) is not none
  }

  claim fails Refusal.occupied
    == (request.row >= old @cloth.plaited and old @is_occupied(request.x, request.row))

  // Three of the reasons that a person is given say what can never be, and they're true.
  claim if fails Refusal.plaited { request.row < @cloth.plaited }
  claim if fails Refusal.not_threaded {
    every cord in @cloth.hung { cord.dye != request.dye }
  }

  claim if fails Refusal.used_up {
    any cord in @cloth.hung { cord.dye == request.dye }
  }

  claim if fails Refusal.used_up {
    every cord in @cloth.hung { cord.dye != request.dye or cord.length <= request.row }
  }

  @check_request(request)
  if @try_in_turn(request, plain_attempts) is :granted { return }

  var ahead = @planned_through(request.row)
  match ahead.try_in_turn(request, fuller_attempts) {
    :granted => self = ahead

    // A spot isn't too far to bend to until the bands have had all the time that there is.
    :refused(why) => fail if why[0] == :no_band { why[why.size - 1] } else { why[0] }
  }
}

// Asks as the maker does, by the plain attempts alone. Returns whether the request was granted.
pub fn Hanging.ask_plainly(edit self, request: Request) -> Bool {
  claim if not result { identical(self, old self) }
  claim @carries_on_from(old self) and @cloth.plaited == old @cloth.plaited
  claim identical(@draft.stones(), old @draft.stones()) and @keeps_stones_of(old self)
  claim if result { identical(@cloth.promises, old @cloth.promises + [request]) }
  claim if result {
    @cloth.plaited <= request.row < @cloth.rows.size
      and request.met_at(@cloth.rows[request.row]) is not none
      and not old @is_occupied(request.x, request.row)
  }

  @check_request(request) catch _ { return false }
  @try_in_turn(request, plain_attempts) is :granted
}

// Fails with a Refusal if no plan could meet the request.
fn Hanging.check_request(self, request: Request) {
  proof cloth.every_cord_is_accounted_for(@cloth, @front_row())
  if request.row <= @front_row() { fail Refusal.plaited }
  if @is_occupied(request.x, request.row) { fail Refusal.occupied }
  if not @has_threaded(request.dye) { fail Refusal.not_threaded }
  if not @front().cords.any(cord => cord.dye == request.dye and cord.reaches(request.row)) {
    fail Refusal.used_up
  }
}

fn Hanging.try_in_turn(edit self, request: Request, attempts: [Attempt]) -> Outcome {
  var why = List<Refusal>()
  for attempt in attempts {
    @plan_for(request, attempt) catch refusal {
      why.push(refusal)
      continue
    }

    return :granted
  }

  :refused(why)
}

fn Hanging.plan_for(edit self, request: Request, attempt: Attempt) {
  var wanted = @draft.with_request(request, attempt.bend)
  steps = wanted.plan(@step(0), attempt.search) catch Unmet(unmet) {
    if unmet.request != request { fail Refusal.promised }
    fail if unmet.obstacle == :no_band { Refusal.no_band } else { Refusal.out_of_reach }
  }

  @adopt(wanted, steps, request)
}
