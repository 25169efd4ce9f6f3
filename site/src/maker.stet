// While nobody is playing, the bracelet maker calls for a color now and then.
import random
import ./cloth { Request }
import ./cord
import ./hanging { Hanging }
import ./reach

// She waits this many rows between requests, and longer after a person has had a turn.
const rows_between = 36
const rows_after_a_person = 80

pub type Maker { rng: random.Rng, next_row: Int }

pub fn Maker.new(seed: u16, front_row: Int) -> Maker {
  Maker { rng: random.stream(seed, 1), next_row: front_row + rows_between }
}

pub fn Maker.stand_aside(edit self, front_row: Int) { @next_row = front_row + rows_after_a_person }

// Takes her turn if it has come. Returns the request, if she made one and it was accepted.
pub fn Maker.act(edit self, edit hanging: Hanging) -> Request? {
  claim hanging.carries_on_from(old hanging) and hanging.keeps_stones_of(old hanging)
  claim identical(hanging.draft.stones(), old hanging.draft.stones())
  claim if result is some(request) {
    identical(hanging.cloth.promises, old hanging.cloth.promises + [request])
  } else {
    identical(hanging, old hanging)
  }

  if hanging.front_row() < @next_row { return none }

  // If this try comes to nothing, she has another soon.
  @next_row = hanging.front_row() + 4
  request = try @choose(hanging)
  if not hanging.ask_plainly(request) { return none }
  @next_row = hanging.front_row() + rows_between
  request
}

// A spot that a color can reach but wouldn't come near by itself, so there's a journey to watch.
fn Maker.choose(edit self, hanging: Hanging) -> Request? {
  (dye, ahead) = (@rng.below(cord.dye_count), @rng.between(45, 75))
  can_come = reach.of(hanging, dye, ahead)[ahead - 1]
  number = hanging.front_row() + ahead
  there = hanging.cloth.rows[number]
  strange = List.filled_by(can_come.size, k => k).filter(k => {
    nearby = there.cords[max(k - 3, 0)..min(k + 4, can_come.size)]
    can_come[k] and nearby.all(cord => cord.dye != dye)
  })

  Request { dye, row: number, x: there.places[try @rng.choice(strange)].x }
}
