import ../playing { bead, gold, plait_rows, plaited, replayed, use }
import ../samples

// The plaiting has reached y = 87.5, and a band is planned to pass over this spot.
const pebble = Stone { kind: :pebble, x: 320.0, y: 205.0, radius: 9.0 }

test "the plan parts around a stone that's dropped, and closes again when it's lifted" {
  var hanging = plaited(Hanging(1), to: 70)
  before = hanging
  expect not is_clear_of(hanging, pebble)
  hanging.drop(pebble)
  expect is_clear_of(hanging, pebble)
  hanging.lift(pebble)
  expect hanging == before
}

test "a stone can't be moved where it's too late, or dropped on something" {
  var hanging = plaited(Hanging(1), to: 70)
  hanging.ask(Request { dye: 3, row: 130, x: 190.0 })
  before = hanging
  passed = hanging.draft.stones().min_by(stone => stone.y) else panic("there's no stone")
  expect hanging.drop(Stone { ..pebble, y: 80.0 }) fails Refusal.plaited
  expect hanging.drop(Stone { ..pebble, y: 110.0 }) fails Refusal.too_close
  expect hanging.drop(Stone { ..pebble, x: 190.0, y: 160.0 }) fails Refusal.occupied
  expect hanging.drop(Stone { ..pebble, x: 2.0 }) fails Refusal.occupied
  expect hanging.lift(passed) fails Refusal.plaited
  expect hanging == before
}

test "a wall of pebbles is refused before it leaves the cords too little room" {
  var hanging = plaited(Hanging(1), to: 70), refusals = List<Refusal>()
  for stone in copy hanging.draft.stones() {
    if 120.0 < stone.y < 260.0 { hanging.lift(stone) }
  }

  for k in 0..13 {
    hanging.drop(Stone { ..pebble, x: 20.0 + F64(k) * 28.0, radius: 12.0 }) catch refusal {
      refusals.push(refusal)
    }
  }

  expect 3 <= refusals.size <= 9 and refusals.all(refusal => refusal == :no_room)
}

test "under a hail of stones and requests, no cord runs through a stone and no promise is broken" {
  set_time_limit(120s)
  seed = each(1, 2, 3)
  var hanging = Hanging(u16(seed)), rng = random.new(seed)
  strewn = hanging.draft.stones().size
  while not hanging.is_finished() {
    (x, number) = (rng.float() * wall.width, hanging.front_row() + rng.between(10, 130))
    {
      match rng.below(6) {
        0 => hanging.ask(Request { dye: rng.below(6), row: number, x })
        1 => hanging.lift(rng.choice(hanging.draft.stones()) else panic("there's no stone"))
        2 => hanging.drop(Stone.random(edit rng, :bead, x, wall.y_of(number)))
        else => hanging.drop(Stone.random(edit rng, :pebble, x, wall.y_of(number)))
      }
    } catch _ {}

    hanging = plaited(hanging, to: hanging.front_row() + 4)
  }

  expect hanging.draft.stones().size > strewn + 20
  expect hanging.draft.stones().all(stone => is_clear_of(hanging, stone))
  expect hanging.cloth.promises.all(request => has_arrived(hanging, request))
  expect_no_crush_or_kink(hanging)
  expect_no_wisp(hanging)
  expect_over_and_under(hanging)
}

test "a bead that's dropped well below the only promise isn't blamed for breaking it" {
  var hanging = plaited(Hanging(2), to: 600)
  hanging.ask(Request { dye: 4, row: 693, x: 123.0 })
  expect hanging.drop(Stone { kind: :bead, x: 20.0, y: 940.0, radius: 4.0 }) succeeds
}

test "a stone that's moved below every promise changes nothing on the way to them" {
  set_time_limit(120s)
  seed = each(1..=4)
  var hanging = plaited(Hanging(u16(seed)), to: 500), rng = random.new(seed), moved = 0
  while hanging.front_row() < 700 {
    ask_around(edit hanging, edit rng)
    hanging = plaited(hanging, to: hanging.front_row() + 15)
    last = hanging.draft.requests().map(request => request.row).max() else continue
    below = Stone.random(edit rng, :bead, rng.float() * wall.width, wall.y_of(last) + 40.0)
    var changed = copy hanging
    changed.drop(below) catch refusal {
      expect refusal != :promised
      continue
    }

    expect changed.cloth.rows[..=last] == hanging.cloth.rows[..=last]
    changed.lift(below)
    expect changed.cloth.rows[..=last] == hanging.cloth.rows[..=last]
    moved += 1
  }

  expect moved >= 5
}

test "any stone that's ahead of the plaiting and clear of the plan is accepted, and stays" (
  seed: u16,
) {
  set_time_limit(120s)
  var rng = random.new(seed)
  var hanging = Hanging.threaded(seed, samples.at_random(edit rng)), dropped = List<Stone>()
  for _ in 0..8 {
    ask_around(edit hanging, edit rng)
    front = wall.y_of(hanging.front_row())
    kind = if rng.chance(0.5) { stones.Kind.bead } else { stones.Kind.pebble }
    stone = Stone.random(edit rng, kind, rng.float() * wall.width, front + rng.float() * 60.0)
    is_aside = stone.y - stone.radius > front
      and is_clear_of(hanging, Stone { ..stone, radius: stone.radius + 0.5 })
    if is_aside and hanging.has_room_for(stone) {
      hanging.drop(stone)
      dropped.push(stone)
    }

    hanging = plaited(hanging, to: hanging.front_row() + rng.below(6))
  }

  hanging = plaited(hanging, to: hanging.front_row() + 70)
  expect dropped.all(stone => hanging.draft.stones().has(stone) and is_clear_of(hanging, stone))
}

test "a bead can be dropped just below the plaiting, but only where no cord has to part" {
  var world = samples.hung(samples.accent_band)
  before = world.hanging
  expect use(edit world, bead, 190.0, 30.0) fails Refusal.too_close
  use(edit world, bead, 30.0, 30.0)
  expect world.hanging.draft.stones().size == 1 and world.hanging.cloth == before.cloth
  expect replayed(world.record()).hanging == world.hanging
  plait_rows(edit world, each(0, 3))
  world.undo()
  expect world.hanging.draft == before.draft
}

test "a call can't take cords through a bead that they didn't part for, until it's picked up" {
  var world = samples.hung(samples.accent_band)
  use(edit world, bead, 165.0, 30.0)
  expect use(edit world, gold, 150.0, 70.0) fails Refusal.no_room
  use(edit world, bead, 165.0, 30.0)
  expect world.hanging.draft.stones().is_empty() and use(edit world, gold, 150.0, 70.0) succeeds
}
