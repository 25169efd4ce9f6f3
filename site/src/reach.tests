import random
import ./cloth { Request }
import ./maker { Maker }
import ./playing { plaited }
import ./route { Traffic }
import ./row { Place }
import ./samples
import ./threading { Bundle, Threading }
import ./warp

test "a color's reach holds every cord of that color, and widens by a place in each row at most" {
  hanging = plaited(Hanging(1), to: each(70, 560))
  reach = of(hanging, 3, 100)
  first = hanging.front_row() + 1
  expect reach[0] == hanging.cloth.rows[first].cords.map(cord => cord.dye == 3)
  for r, can_be in reach {
    for k, cord in hanging.cloth.rows[first + r].cords { expect can_be[k] or cord.dye != 3 }
  }

  expect reach[1].count(can => can) <= 2 * reach[0].count(can => can)
}

test "a request is accepted where the guide says so, and refused far outside it" {
  var hanging = plaited(Hanging(1), to: 70)
  (can_be, there) = (of(hanging, 3, 70)[69], hanging.cloth.rows[140])
  k = can_be.find(true) else panic("cream reaches nowhere")
  expect k > 40 and there.cords[k + 2].dye != 3
  expect hanging.ask(Request { dye: 3, row: 140, x: there.places[k - 30].x }) fails _
  expect hanging.ask(Request { dye: 3, row: 140, x: there.places[k + 2].x }) succeeds
}

test "the guide, the maze and the search for a route agree on where a cord can be, as others end" {
  set_time_limit(120s)
  short = Bundle { dyes: List.filled(12, 5), length: 200 }
  long = Bundle { dyes: [5, 5, 2, 5, 5, 5], length: 400 }
  cords = Threading { bands: [short, long, Bundle { ..short, length: 215 }], is_strewn: false }
  hanging = plaited(Hanging.threaded(each(1, 2, 70), cords), to: 192)
  (steps, can_be) = (hanging.steps_ahead(), of(hanging, 2, 30))
  expect can_be[0].size == 30 and can_be[29].size == 6
  for r, here in can_be {
    for k, place in steps[r].row.places {
      request = Request { dye: 2, row: steps[r].course.row, x: place.x }
      near = Maze(steps).near(request)
      expected = here[near.from..near.to].has(true)
      var traffic = Traffic(steps)
      expect (traffic.find(steps, request, none) is not none) == expected
      expect Maze(steps).cords_for([request]).is_empty() == not expected
      expect here[k] or steps[r].row.cords[k].dye != 2
    }
  }
}

// Asks in a copy of the hanging. The only excuse for a refusal is that there's no room for a
// flower.
fn expect_granted(hanging: Hanging, request: Request) {
  var asked = copy hanging
  asked.ask(request) catch refusal { expect refusal == :occupied }
}

// The ends of a band are where a color is most easily missed.
fn an_edge(places: [Place], edit rng: random.Rng) -> Size? {
  band = try rng.choice(row.bands(places))
  if rng.chance(0.5) { band.from } else { band.to - 1 }
}

test "a color is granted wherever the plan already has it, whatever else has been promised" {
  set_time_limit(120s)
  seed = each(1..=3)
  var hanging = Hanging(u16(seed)), rng = random.new(seed), maker = Maker(u16(seed), 0)
  while not hanging.is_finished() {
    hanging.plait()
    _ = maker.act(edit hanging)
    if hanging.front_row() % 25 != 0 { continue }

    number = hanging.front_row() + rng.between(1, 120)
    there = hanging.cloth.rows[number]
    k = an_edge(there.places, edit rng) else continue
    expect_granted(hanging, Request { dye: there.cords[k].dye, row: number, x: there.places[k].x })
  }
}

// The guide leaves out other promises, and a route may change where other cords end.
test "before any cord ends, a first request is granted wherever the guide says so" {
  set_time_limit(120s)
  seed = each(1..=3)
  var hanging = Hanging(u16(seed)), rng = random.new(seed)
  while hanging.front_row() + 120 < warp.shortest {
    ahead = rng.between(1, 120)
    number = hanging.front_row() + ahead
    places = hanging.cloth.rows[number].places
    k = an_edge(places, edit rng) else panic("no cord has ended")
    dyes = List
      .filled_by(cord.dye_count, dye => dye)
      .filter(dye => of(hanging, dye, ahead)[ahead - 1][k])
    dye = rng.choice(dyes) else panic("some cord is there")
    expect_granted(hanging, Request { dye, row: number, x: places[k].x })
    hanging = plaited(hanging, to: hanging.front_row() + 15)
  }
}

test "a promise that an idle cord could take over puts out no dot, but for those around it" {
  var world = samples.hung(samples.plain_band)
  world.tap(190.0, 100.0)
  expect keeping_promises(world.hanging, 2, 120) == of(world.hanging, 2, 120)
}
