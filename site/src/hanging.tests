// Tests hanging and plaiting. The helpers at the top also serve the tests in hanging/.
import ./cloth { Design }
import ./playing { plaited }
import ./row
import ./samples

// This looks at the plaited row itself, and not at what the cloth says of it.
fn has_arrived(hanging: Hanging, request: Request) -> Bool {
  there = hanging.cloth.rows[request.row]
  request.row <= hanging.front_row()
    and List
      .filled_by(there.cords.size, k => k)
      .any(k => there.cords[k].dye == request.dye and (there.places[k].x - request.x).abs() <= 1.0)
}

fn is_clear_of(hanging: Hanging, stone: Stone) -> Bool {
  (top, bottom) = (wall.row_at(stone.y - stone.radius), wall.row_at(stone.y + stone.radius))
  List
    .filled_by(bottom - top + 1, k => top + k)
    .all(
      r => hanging.cloth.rows[r].places.all(place => stone.distance_to(place.x, wall.y_of(r)) > 0.0)
    )
}

// It follows each cord by its id, and takes nothing from what a place says of its own drift.
fn expect_no_crush_or_kink(hanging: Hanging) {
  var left_at: List<F64?> = List.filled(hanging.cloth.hung.size, none)
  for one in hanging.cloth.rows {
    for k, cord in one.cords {
      x = one.places[k].x
      expect 0.0 <= x <= wall.width and (k == 0 or x - one.places[k - 1].x > 0.6)
      if left_at[cord.id] is some(above) { expect (x - above).abs() < 2.0 }
      left_at[cord.id] = one.places[one.exit(k)].x
    }
  }
}

// Until the first cord ends, only a split could make a band this thin.
fn expect_no_wisp(hanging: Hanging) {
  for one in hanging.cloth.rows[..warp.shortest] {
    expect row.bands(one.places).all(band => band.size() >= 4)
  }
}

// One cord of each crossing is on top, so neither is drawn through the other.
fn expect_over_and_under(hanging: Hanging) {
  for one in hanging.cloth.rows {
    for k, place in one.places {
      if one.crosses[k] {
        expect (place.layer == :under) != (one.places[k + 1].layer == :under)
      }
    }
  }
}

fn stone_at(hanging: Hanging, x: F64, y: F64) -> Stone {
  hanging.draft.stones().first_where(stone => stone.distance_to(x, y) < 0.0)
    else panic("there's no stone")
}

// Tries a few requests at random, each for a spot that the plan has some cord at.
fn ask_around(edit hanging: Hanging, edit rng: random.Rng) {
  for _ in 0..4 {
    number = hanging.front_row() + rng.between(20, 90)
    x = rng.choice(hanging.cloth.rows[number].places)?.x else continue
    hanging.ask(Request { dye: rng.below(6), row: number, x }) catch _ {}
  }
}

test "hundreds of cords are hung, in every color, and each ends at its own length" {
  hanging = plaited(Hanging(each(1, 2)))
  hung = hanging.cloth.hung
  expect hung.size == 216 and Set.of(hung.map(cord => cord.dye)).size == 6

  var rows_of = List.filled(hung.size, 0)
  for row in hanging.cloth.rows {
    for cord in row.cords { rows_of[cord.id] += 1 }
  }

  expect rows_of == hung.map(cord => Int(cord.length))
}

test "bands go on dividing and merging, and never settle into one sheet or into wisps" {
  hanging = plaited(Hanging(each(1, 2, 3)))
  counts = hanging.cloth.rows[..warp.shortest].map(one => row.bands(one.places).size)
  changes = List.filled_by(counts.size - 1, r => counts[r + 1] - counts[r])
  expect changes.count(change => change > 0) >= 15 and changes.count(change => change < 0) >= 15
  expect counts.all(count => 2 <= count <= 18)
}

// Seed 46 once had cords less than 0.01 apart in row 440, and seed 70 a jump of 6 in row 129.
test "left alone, cords are never crushed or kinked, and get past every stone that was strewn" {
  set_time_limit(120s)
  seed = u16(each(46, 70, 1, 2, 3, 4, 5, 6))
  hanging = plaited(Hanging(seed))
  expect_no_crush_or_kink(hanging)
  expect_no_wisp(hanging)
  expect_over_and_under(hanging)
  expect hanging.draft.stones() == Hanging(seed).draft.stones()
  expect hanging.draft.stones().all(stone => is_clear_of(hanging, stone))
}

// Plaiting panics if the cloth refuses the planner's row, and no claim says that it won't.
test "whatever the seed, the hanging is plaited to its end" (seed: u16) {
  set_time_limit(120s)
  expect plaited(Hanging(seed)).front_row() <= warp.longest
}

test "the rare stone that's strewn where there's no way past it is the only one to go" {
  strewn = Hanging(1597).draft.stones()
  hanging = plaited(Hanging(1597))
  expect hanging.draft.stones().size == strewn.size - 1
  expect hanging.draft.stones().all(stone => strewn.has(stone) and is_clear_of(hanging, stone))
  expect_no_crush_or_kink(hanging)
}

test "bands that touch are interlaced, unless they're about to pass a stone on its two sides" {
  set_time_limit(120s)
  var hanging = plaited(Hanging(each(1, 46)), to: 36), merges = 0
  while hanging.front_row() + 12 < warp.shortest {
    hanging.plait()
    number = hanging.front_row()
    (here, next) = (hanging.front(), hanging.cloth.rows[number + 1])
    for k in 0..215 {
      if not here.places[k].ends_band { continue }
      gap = here.places[k + 1].x - here.places[k].x
      is_parting = hanging.courses[1].partings.any(
        way => way.cut == k + 1 and way.stone.y > wall.y_of(number + 1)
      )
      expect next.places[k].ends_band == (gap > 1.25 or is_parting)
      if next.places[k].ends_band { continue }

      merges += 1
      expect hanging.cloth.rows[number + 1..number + 12].any(one => one.crosses[k])
    }
  }

  expect merges >= 15
}

test "the cloth refuses a plan that just puts a cord at the spot, past dozens of others" {
  hanging = plaited(Hanging(1), to: 70)
  next = hanging.cloth.rows[71]
  var woven = hanging.cloth
  var design = Design { places: next.places, crosses: next.crosses }
  expect woven.replan([design], none)

  k = next.cords.find_where(cord => cord.dye == 3) else panic("no cord is cream")
  design.places[k].x = 5.0
  expect not woven.replan([design], Request { dye: 3, row: 71, x: 5.0 })
}

test "a stone that there's no way past is taken away before the plan runs through it" {
  var hanging = Hanging(1)
  strewn = hanging.draft.stones()
  hanging.draft.add_stone(Stone { kind: :pebble, x: 190.0, y: 420.0, radius: 150.0 })
  hanging = plaited(hanging, to: 70)
  expect hanging.draft.stones() == strewn and hanging == plaited(Hanging(1), to: 70)
}

// It counts the rows that each cord is in, and reads the bands off the first.
fn expect_hung_as(hanging: Hanging, threaded: Threading) {
  var rows_of = List.filled(hanging.cloth.hung.size, 0)
  for one in hanging.cloth.rows {
    for cord in one.cords { rows_of[cord.id] += 1 }
  }

  top = hanging.cloth.rows[0]
  expect row.bands(top.places).size == threaded.bands.size
  for b, band in row.bands(top.places) {
    cords = top.cords[band.from..band.to]
    expect cords.map(cord => cord.dye) == threaded.bands[b].dyes
    expect cords.all(cord => rows_of[cord.id] == threaded.bands[b].length)
  }
}

test "threadings at the limits hang as they were threaded, and plait to their ends" {
  set_time_limit(120s)
  threaded = each(
    samples.two_bands,
    samples.even(1, 4, 200),
    samples.even(1, 5, 820),
    samples.even(6, 40, 820),
    samples.even(12, 4, 820),
    samples.even(12, 20, 200),
  )
  hanging = plaited(Hanging.threaded(70, threaded))
  expect_hung_as(hanging, threaded)
  expect_no_crush_or_kink(hanging)
  expect_over_and_under(hanging)
}

test "a threaded wall is bare, or has the seed's stones down to the longest cord's end" {
  expect Hanging.threaded(70, samples.two_bands).draft.stones().is_empty()
  strewn = Hanging.threaded(70, Threading { ..samples.two_bands, is_strewn: true }).draft.stones()
  expect strewn == Hanging(70).draft.stones().filter(stone => stone.y <= 375.0)
  expect strewn.any(stone => stone.y > 250.0) and strewn.size < Hanging(70).draft.stones().size
}

// Whole bands end at once here, which never happens among cords that are drawn by lot.
test "any threading is plaited to its end, with stones and requests in its way" (seed: u16) {
  set_time_limit(120s)
  var rng = random.new(seed)
  threaded = samples.at_random(edit rng)
  var hanging = Hanging.threaded(seed, threaded)
  while not hanging.is_finished() {
    number = hanging.front_row() + rng.between(20, 130)
    x = (rng.choice(hanging.cloth.rows[number].places)?.x else 190.0) + rng.float() * 8.0 - 4.0
    {
      match rng.below(3) {
        0 => hanging.ask(Request { dye: rng.below(6), row: number, x })
        1 => hanging.drop(Stone.random(edit rng, :bead, x, wall.y_of(number)))
        else => hanging.drop(Stone.random(edit rng, :pebble, x, wall.y_of(number)))
      }
    } catch _ {}

    hanging = plaited(hanging, to: hanging.front_row() + 40)
  }

  expect_hung_as(hanging, threaded)
  expect hanging.draft.stones().all(stone => is_clear_of(hanging, stone))
  expect hanging.cloth.promises.all(request => has_arrived(hanging, request))
  expect_no_crush_or_kink(hanging)
}
