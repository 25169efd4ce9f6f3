import random
import ./samples

fn sketch_of(cords: origin.Cords) -> Sketch {
  start = Origin { seed: 70, palette: 0, cords }
  Sketch(start, start.begun().cloth.hung)
}

fn Sketch.figures(self) -> List<(Int, Int, Int?)> {
  @cutting_list().map(cut => (Int(cut.dye), cut.cords, cut.rows))
}

test "cords that were drawn by lot start as nine bands of 600 rows" {
  sketch = sketch_of(:first_lot)
  expect sketch.is_strewn and sketch.strips.size == 9
  expect sketch.strips.all(strip => strip.width == "24" and strip.length == "600")
  expect sketch.strips[0].dyes()
    == [3, 3, 3, 3, 5, 5, 5, 5, 2, 2, 2, 2, 2, 2, 2, 2, 5, 5, 5, 5, 3, 3, 3, 3]
  expect sketch.figures() == [
    (0, 24, 14_400), (1, 40, 24_000), (2, 32, 19_200),
    (3, 48, 28_800), (4, 24, 14_400), (5, 48, 28_800),
  ]
}

test "a threading comes back as it was, and its cutting list counts the cords that hang" (
  seed: u16,
) {
  var rng = random.new(seed)
  threaded = samples.at_random(edit rng)
  cords = threaded.cut()
  sketch = Sketch(Origin { seed, palette: 3, cords: :threaded(threaded) }, cords)
  expect sketch.threading() == threaded and sketch.palette == 3
  var expected = List<(Int, Int, Int?)>()
  for dye in 0..6 {
    same = cords.filter(cord => cord.dye == dye)
    if not same.is_empty() {
      expected.push((dye, same.size, same.sum(cord => Int(cord.length))))
    }
  }

  expect sketch.figures() == expected
}

fn five() -> Strip { Strip(0, Bundle { dyes: [0, 1, 2, 3, 4], length: 200 }) }

test "mirroring an odd band keeps its middle cord" {
  var strip = five()
  strip.mirror()
  expect strip.dyes() == [0, 1, 2, 1, 0]
}

test "a band loses cords only once its new width is final" {
  var strip = five()
  for typed in ["", "4", "41", "3"] { strip.width = typed }
  expect strip.dyes() == [0, 1, 2, 3, 4]
  strip.width = "7"
  expect strip.dyes() == [0, 1, 2, 3, 4, 4, 4]
  strip.width = "4"
  strip.settle()
  strip.width = "6"
  expect strip.dyes() == [0, 1, 2, 3, 3, 3]
}

test "a copy goes just to the right, and a second passes 240 cords" {
  var sketch = sketch_of(:first_lot)
  before = sketch.strips.map(strip => strip.dyes())
  sketch.duplicate(0)
  expect sketch.strips.map(strip => strip.dyes()) == before[..1] + before
  expect sketch.threading() succeeds
  sketch.duplicate(0)
  expect Set.of(sketch.strips.map(strip => strip.id)).size == 11
  expect sketch.threading() fails Limit.cord_count
}

test "each limit is named" {
  var sketch = sketch_of(:threaded(samples.even(12, 4, 200)))
  sketch.duplicate(11)
  expect sketch.threading() fails Limit.band_count
  sketch.strips.clear()
  expect sketch.threading() fails Limit.band_count
  sketch.add(1)
  sketch.add(2)
  for typed in ["199", "821", "250.5", "", "99999999999999999999"] {
    sketch.strips[1].length = typed
    expect sketch.threading() fails Limit.length(1)
    expect sketch.figures() == [(1, 24, 14_400), (2, 24, none)]
  }

  for typed in ["3", "41", "4.5", "", "-4"] {
    sketch.strips[0].width = typed
    expect sketch.threading() fails Limit.width(0)
  }
}
