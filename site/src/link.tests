import random
import ./cloth
import ./playing { bead, opened, plait_rows, tap_at_random, use }
import ./samples
import ./world { World }

test "100 taps in 240 cords take under 8,000 characters, and more still open" {
  set_time_limit(120s)
  var world = samples.hung(samples.even(12, 20, 820)), rng = random.new(1)
  for count in [100, 130] {
    while world.log.count(entry => entry.act() is :accepted_tap(..)) < count {
      tap_at_random(edit world, edit rng)
      if rng.chance(0.5) { plait_rows(edit world, 4) }
    }

    expect write(world.record()).size < count * 60
  }

  expect opened(write(world.record())).hanging == world.hanging
}

test "a link that's cut anywhere, or has any character changed or added, can't be read" {
  var world = samples.hung(samples.two_bands)
  use(edit world, bead, 190.0, 100.0)
  text = write(world.record())
  expect read(text) == world.record() and read(text + "A") is none
  for k in 0..text.size {
    other = if text[k] == 'A' { "B" } else { "A" }
    expect read(text[..k]) is none and read("{text[..k]}{other}{text[k + 1..]}") is none
  }
}

test "a link with a band of 41 can't be read" {
  expect read(samples.link_with_a_band_of(39))?.origin.cords is some(:threaded(own))
    and own.bands[0].dyes.size == 39
  expect read(samples.link_with_a_band_of(41)) is none
}

// The program wrote these. If they stop opening, so have the links that people have kept.
test "links that have been copied still open" {
  set_time_limit(120s)
  left_alone = opened("O0pOu4fEFEkzMEN1WbJfToX3_gBgg0wW0pDp7ADA5-QYRhk9A8EmXwLiAAAAAAAAAAAbExB8Hw")
  expect left_alone.has_run_out() and left_alone.hanging.cloth.promises.size == 18

  own = opened(
    "VcJwJ4fEFEkzMEN1WbJfToX3_gCjAsgEdVljwSZfAuIAAAAAAMBnQOIAAAAAAAA0QApjweOQwJf54gAAAAAAwGdA"
      + "4gAAAAAAAFlAC2PBJl8C4j-lUNJ1AWhA4gAAAAAAcGdAC4NMFtKQ6ewAwQA_gtNVEL-iAjMrxbVMAQECAgMDAwMC"
      + "AgEBGSwBSAUFBAQEBAUFGMgAGEYLwSZfAuIAAAAAAAAAABu7UHNO"
  )
  expect own.origin.cords == :threaded(samples.two_bands)
  expect own.hanging.draft.stones().size == 1 and own.hanging.cloth.promises.size == 2

  // Of two beads, one's drop was undone at once, and the other's lift a row later.
  undone = opened(
    "0p_jnIfEFEkzMEN1WbJfToX3_gClA8gEiDd1WWPB45DAp87iAAAAAADAZ0DiAAAAAAAAWUAACmPB45DAp87iAAAA"
      + "AAAAWUDiAAAAAAAAXkAACuABCmPB45DAp87iAAAAAADAZ0DiAAAAAAAAWUAACuABC4NMFtKQ6ewAwQA_gtNVEL-i"
      + "AjMrxbVMAQECAgMDAwMCAgEBGSwBSAUFBAQEBAUFGMgAGEYLweOQwKfO4gAAAAAAAAAAG5quBtM"
  )
  expect undone.hanging.draft.stones().map(stone => stone.x) == [190.0] and undone.moves.size == 1
}

test "a link still opens with its pebble as small as the loose ends made it" {
  world = opened(
    "rwY3QofEFEkzMEN1WbJfToX3_gCiA8gEiDd1WWPB45DAl_niAAAAAAAATkDiAAAAAAAAREAACmPBJl8C4gAAAAAAwGdA"
      + "4gAAAAAAAE5AAAqDTBbSkOnsAMEAP4LTVRC_oQIzK8W1WBgFBQUFBQUFBQUFBQIFBQUFBQUFBQUFBQUZWAIAGEYKwSZf"
      + "AuIAAAAAAAAAABvlHUwl"
  )
  expect world.origin.cords == :threaded(samples.accent_band)
  [pebble] = world.hanging.draft.stones() else panic("it hasn't just one stone")
  expect (pebble.kind, pebble.x, pebble.y) == (:pebble, 60.0, 40.0)
  expect pebble.radius.to_fixed(1) == "6.9"
  expect world.hanging.draft.requests() == [cloth.Request { dye: 2, row: 48, x: 190.0 }]
}

// The first three were copied when the plain search was the only one.
test "links still open that a fuller search would have plaited in another way" {
  set_time_limit(120s)

  // The maker was refused a call.
  expect opened(
    "ia6zjYfEFEkzMEN1WbJfToX3_gCiA8gEiDd1WeAAGEZjwSZfAuJWlJF_QE9qQOIAAAAAALhgQAAYRoNMFtKQ6ewA"
      + "wOfkGT0GGTkDwSZfAuIAAAAAAAAAABt2hPUy"
  ) succeeds

  // A call was met without a bend, where sharing a cord would have allowed one.
  expect opened(
    "w29yjofEFEkzMEN1WbJfToX3_gCiA8gEiDd1WWPBJl8F4gAAAAAA4GhA4gAAAAAA4EVAAApjwSZfAuIAAAAAAOBn"
      + "QOIAAAAAAAA5QAAKg0wW0pDp7ADBAD-C01UQv6ECMyvFtUcFBQUFBQIFGMgAGbYVFcEmXwLiAAAAAAAAAAAbqyRi"
      + "Ew"
  ) succeeds

  // A later undo left the rows as they were planned.
  expect opened(
    "cI9ahIfEFEkzMEN1WbJfToX3_gCkA8gEiDd1WWPBJl8C4gAAAAAA4GdA4gAAAAAA4FVAAApjwSZfAuIAAAAAAKBn"
      + "QOIAAAAAAPBZQAAKY8EmXwHiAAAAAADgZkDiAAAAAABAT0AACuABEoNMFtKQ6ewAwQA_gtNVEL-hAjMrxbVSBQUF"
      + "BQUFAQUCBQEFBQUFBQUFGMgAGcIQEsEmXwXiAAAAAAAAAAAb4bw3PA"
  ) succeeds

  // One cord has three promises, the last far to one side, and a bead is laid aside.
  expect opened(
    "iXOs1ofEFEkzMEN1WbJfToX3_gCkA8gEiDd1WWPBJl8C4gAAAAAAwGdA4gAAAAAAAE5AAApjwSZfAuIAAAAAAMBn"
      + "QOIAAAAAAMBiQAAKY8EmXwLiAAAAAADgdUDiAAAAAADAgkAACmPB45DAp87iAAAAAAAAPkDiAAAAAAAAPkAACoNM"
      + "FtKQ6ewAwQA_gtNVEL-hAjMrxbVYGAUFBQUFBQUFBQUFAgUFBQUFBQUFBQUFBRlYAgAYRgrB45DAp87iAAAAAAAA"
      + "AAAbvVf_hw"
  ).hanging.draft
      .rounds()
      .map(round => round.requests.size)
    == [3]

  // A call took a strewn bead away early.
  expect opened(
    "5dNeoofEFEkzMEN1WbJfToX3_gChA8gEiDd1WWPBJl8C4gAAAAAAwGxA4gAAAAAAcIdAABhGg0wW0pDp7ADA5-QZ"
      + "PQYYRsEmXwLiAAAAAAAAAAAbFU6apA"
  ).hanging.draft.stones().size == World(1597).hanging.draft.stones().size - 1
}
