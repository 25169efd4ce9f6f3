import random
import ./cloth { Request }
import ./hanging { Refusal }
import ./maker { Maker }
import ./wall

// How far a spot is from having room for a flower. It's negative if it has none.
fn leeway(hanging: Hanging, dot: Dot) -> F64 {
  y = wall.y_of(dot.row)
  gaps = hanging.draft.stones().map(stone => stone.distance_to(dot.x, y) - 2.0)
    + hanging.cloth.promises.map(promise => promise.distance_to(dot.x, y) - 8.0)
  gaps.min() else panic("there are no stones")
}

fn is_told_occupied(hanging: Hanging, dye: Dye, dot: Dot) -> Bool {
  var asked = copy hanging
  asked.ask(Request { dye, row: dot.row, x: dot.x }) catch refusal {
    return refusal == Refusal.occupied
  }

  false
}

test "a dot is lit just if its color can come and nothing is in the way" {
  set_time_limit(120s)
  seed = each(1, 70)
  var hanging = Hanging(u16(seed)), rng = random.new(seed), maker = Maker(u16(seed), 0), put_out = 0
  while not hanging.is_finished() {
    hanging.plait()
    _ = maker.act(edit hanging)
    if hanging.front_row() % 61 != 0 { continue }

    dye = rng.below(cord.dye_count)
    (shown, can_come) = (of(hanging, dye), reach.keeping_promises(hanging, dye, rows_shown))
    for dot in shown {
      k = hanging.cloth.rows[dot.row].places.find_where(place => place.x == dot.x)
        else panic("a dot is where no cord is")
      comes = can_come[dot.row - hanging.front_row() - 1][k]
      expect dot.is_lit == (comes and leeway(hanging, dot) >= 0.0)
      if comes and not dot.is_lit {
        expect is_told_occupied(hanging, dye, dot)
        put_out += 1
      }
    }

    // A tap takes a while to plan, so only the lit dot with the least room is tried.
    tightest = shown.filter(dot => dot.is_lit).min_by(dot => leeway(hanging, dot)) else continue
    expect not is_told_occupied(hanging, dye, tightest)
  }

  expect put_out > 300
}
