import shading { vec2 }
import test_tabs { becomes_true, css, open_tab, wait }
import ./art/numerals
import ./cloth { Request }
import ./hanging { Hanging }
import ./looking { draw, narrow }
import ./palette
import ./playing { plaited }
import ./reading { tally }
import ./wall
import ./world { World }

with test_tabs

const carnival = palette.all[0]

// The share of a row's crossings that show the color of the cord that's on top.
fn share_drawn_right(tab: test_tabs.BrowserTab, hanging: Hanging, number: Int) -> F64 {
  (row, below) = (hanging.cloth.rows[number], hanging.cloth.rows[number + 1])
  on_top = List
    .filled_by(row.cords.size, k => k)
    .filter(
      k => row.places[k].layer == :over and row.exit(k) != k and 100.0 < row.places[k].x < 280.0
    )
  right = on_top.count(k => {
    x = (row.places[k].x + below.places[row.exit(k)].x) / 2.0
    seen = narrow.look(tab, x, wall.y_of(number) + wall.row_height / 2.0)
    seen.name(carnival) == carnival.colors[row.cords[k].dye].name
  })

  F64(right) / F64(on_top.size)
}

test "each crossing shows the cord that's on top, and the linen shows between the bands" {
  set_time_limit(16m)
  tab = narrow.open(seed: 1)
  draw(tab)
  hanging = Hanging(1)
  expect share_drawn_right(tab, hanging, 45) > 0.9

  places = hanging.cloth.rows[45].places
  gap = List
      .filled_by(places.size - 1, k => (places[k].x, places[k + 1].x))
      .first_where(((left, right)) => left > 95.0 and right - left > 8.0)
    else panic("there's no gap")
  expect narrow.look(tab, (gap.0 + gap.1) / 2.0, wall.y_of(45)).is_linen()
}

test "the bar, the pebbles and the beads are drawn where they lie" {
  set_time_limit(16m)
  tab = narrow.open(seed: 1)
  draw(tab)
  hanging = Hanging(1)
  top = hanging.cloth.rows[0]

  // The wood shows between the fourth band and the fifth.
  wood = narrow.look(tab, (top.places[95].x + top.places[96].x) / 2.0, -4.0)
  expect wood.r > wood.g > wood.b and wood.r > 130.0
  expect narrow.look(tab, top.places[108].x, -4.0).name(carnival)
    == carnival.colors[top.cords[108].dye].name

  // The pebble at (189, 221) casts its shadow down and to the right.
  expect narrow.look(tab, 197.0, 232.0).brightness()
    < narrow.look(tab, 181.0, 209.0).brightness() - 8.0

  ahead =
    hanging.draft.stones().filter(stone => 110.0 < stone.x < 270.0 and 140.0 < stone.y < 260.0)
  expect ahead.any(stone => stone.kind == :bead) and ahead.any(stone => stone.kind == :pebble)
  for stone in ahead {
    seen = narrow.look(tab, stone.x + stone.radius * 0.45, stone.y + stone.radius * 0.5)
    expect not seen.is_linen()

    // Chalk lines run along a stone's sides, but not over its top.
    expect narrow.look(tab, stone.x, stone.y - stone.radius - 1.0).brightness() < 90.0
    if stone.kind == :bead {
      expect seen.name(carnival) == carnival.colors[stone.grain % 6].name
    }
  }
}

test "loose ends with brass tips hang below the plaiting" {
  set_time_limit(16m)
  tab = narrow.open(seed: 1)
  draw(tab)

  // The plaiting has reached y = 90, and the loose ends hang to somewhere from 105 to 116.
  across = List.filled_by(360, k => 100.0 + F64(k) * 0.5)
  expect across.count(x => not narrow.look(tab, x, 100.0).is_linen()) > 100
  expect across.count(x => narrow.look(tab, x, 109.0).is_brass()) > 8
}

test "the cords are drawn again after the GPU is lost" {
  set_time_limit(16m)
  tab = narrow.open(seed: 1)
  tab.lose_gpu(missing_for: 1s)
  wait(2500ms)
  draw(tab)
  expect share_drawn_right(tab, Hanging(1), 30) > 0.9
}

test "a tap rings a spot in the chosen color, and a flower opens there when the cord arrives" {
  set_time_limit(16m)
  tab = narrow.open(seed: 1)
  tab.click("teal")
  expect tab.is_visible("Tap the teal dots to call that color there.")
  narrow.tap(tab, 252.0, 107.5)
  wait(1s)
  draw(tab)
  expect narrow.look(tab, 252.0, 107.5).name(carnival) == "teal"

  wait(3s)
  draw(tab)
  for k in 0..12 {
    (x, y) = (252.0 + F64(k).cos() * 3.0, 107.5 + F64(k).sin() * 3.0)
    expect narrow.look(tab, x, y).name(carnival) == "teal"
  }
}

test "a pebble is shown faintly under the mouse, is dropped by a click, and is lifted by another" {
  set_time_limit(32m)
  tab = narrow.open(seed: 1)
  tab.click("Pebble")
  (x, y) = narrow.on_screen(125.0, 215.0)
  tab.point_at(css("canvas"), x, y)
  draw(tab)
  faint = narrow.look(tab, 123.0, 213.0).brightness()
  narrow.tap(tab, 125.0, 215.0)
  wait(1s)
  draw(tab)
  solid = narrow.look(tab, 123.0, 213.0).brightness()
  narrow.tap(tab, 125.0, 215.0)
  tab.hover("Bead")
  wait(1s)
  draw(tab)
  gone = narrow.look(tab, 123.0, 213.0)
  expect gone.is_linen() and gone.brightness() + 10.0 < faint < solid - 10.0
}

fn greenness(seen: looking.Seen) -> F64 { seen.g - seen.r }

test "chalk shows where the bands will run, where a color can come, and each route" {
  set_time_limit(16m)
  tab = narrow.open(seed: 1)
  tab.click("teal")
  narrow.tap(tab, 262.0, 187.5)
  draw(tab)
  var hanging = plaited(Hanging(1), to: 71)
  hanging.ask(Request { dye: 4, row: 150, x: 262.0 })

  dots = hanging.cloth.rows[120].places.filter(place => place.heads_right)
  (teal, plain) =
    (dots.filter(dot => 250.0 < dot.x < 270.0), dots.filter(dot => 148.0 < dot.x < 170.0))
  expect teal.size > 5 and teal.all(dot => greenness(narrow.look(tab, dot.x, 150.1)) > 30.0)
  expect plain.size > 5 and plain.all(dot => greenness(narrow.look(tab, dot.x, 150.1)) < 15.0)
  expect List
    .filled_by(16, k => plain[0].x - F64(k) / 2.0)
    .any(x => narrow.look(tab, x, 150.0).r > 75.0)

  // The bead at (228, 125) has a figure on its left, and only chalk is as white as that.
  box = List.filled_by(
    150,
    k => narrow.look(tab, 215.0 + F64(k % 15) * 0.4, 123.0 + F64(k / 15) * 0.4),
  )
  expect 10 < box.count(seen => seen.r > 130.0 and seen.b > 130.0) < 80

  // The promised spot has a ring, which swells and shrinks a little.
  for k in 0..6 {
    (across, down) = (F64(k).cos(), F64(k).sin())
    expect [3.5, 3.8, 4.1].any(
      out => narrow.look(tab, 262.0 + across * out, 187.5 + down * out).g > 150.0
    )
  }

  for number in [110, 125, 140] {
    row = hanging.cloth.rows[number]
    k = row.cords.find_where(cord => cord.id == hanging.draft.routes[0].courier)
      else panic("it's gone")
    expect narrow.look(tab, row.places[k].x, wall.y_of(number)).name(carnival) == "teal"
  }
}

// Whether chalk shows all along the strokes of a number that has its middle at this spot.
fn is_chalked(tab: test_tabs.BrowserTab, number: Size, x: F64, y: F64) -> Bool {
  numerals.lines(number, vec2(F32(x), F32(y)), 3.8).all(((from, to)) => {
    middle = (from + to) * 0.5
    narrow.look(tab, F64(middle.x), F64(middle.y)).b > 110.0
  })
}

test "the figures beside a bead count the cords that pass it" {
  set_time_limit(16m)
  tab = narrow.open(seed: 1)
  draw(tab)

  // The band above the bead at (228, 125) divides into 22 and 8, and the 8 then join 24 others.
  places = Hanging(1).cloth.rows[100].places
  cut = places.count(place => place.x < 228.0)
  (left, right) = (places[cut - 1].x - 5.0, places[cut].x + 5.0)
  expect is_chalked(tab, 22, left, 125.0) and is_chalked(tab, 32, right, 125.0)
  expect not is_chalked(tab, 32, left, 125.0) and not is_chalked(tab, 22, right, 125.0)
  expect not is_chalked(tab, 8, right - 1.0, 125.0)
}

test "a refusal says why" {
  set_time_limit(4m)
  tab = narrow.open(seed: 1)
  narrow.tap(tab, 150.0, 40.0)
  expect tab.is_visible("That part is plaited already. Try below the loose ends.")
  tab.click("teal")
  narrow.tap(tab, 160.0, 120.0)
  expect tab.is_visible("No teal cord can get there in time. Try farther down, or nearer to one.")
}

test "dragging looks ahead, and a button goes back to the plaiting" {
  set_time_limit(16m)
  tab = narrow.open(seed: 1)
  expect not tab.is_visible("Back to the plaiting")
  tab.point_at(css("canvas"), 240.0, 600.0)
  tab.pointer_down()
  tab.point_at(css("canvas"), 240.0, 120.0)
  tab.pointer_up()
  draw(tab)

  // The wall has moved up by 200, so the pebble at (189, 221) is where (189, 21) was. A braid
  // was at (170, 26), and now there's linen, just below the pebble's chalk figure.
  expect Hanging(1).cloth.rows[21].places.any(place => (place.x - 170.0).abs() < 0.6)
  expect not narrow.look(tab, 189.0, 21.0).is_linen() and narrow.look(tab, 170.0, 26.0).is_linen()
  tab.click("Back to the plaiting")
  expect not tab.is_visible("Back to the plaiting")
}

test "when the cords have run out, another hanging can be hung" {
  set_time_limit(16m)
  tab = narrow.open(seed: 1)
  tab.set_frame_rate(4)
  expect becomes_true(170s, () => tab.is_visible("Hang another"))
  tab.click("Hang another")
  wait(1500ms)
  tab.set_frame_rate(5)
  draw(tab)

  // The new cords are on the bar, in the next palette, and the old braids are gone.
  (orchard, top) = (palette.all[1], Hanging(2).cloth.rows[0])
  expect tab.is_visible("apricot") and not tab.is_visible("gold")
  for k in [74, 84, 102, 108, 132] {
    expect narrow.look(tab, top.places[k].x, 0.8).name(orchard)
      == orchard.colors[top.cords[k].dye].name
  }

  expect List
      .filled_by(90, k => 100.0 + F64(k) * 2.0)
      .count(x => narrow.look(tab, x, 58.0).is_linen())
    > 60
}

test "the tally counts cords, bands and flowers, and stands still while it's paused" {
  set_time_limit(4m)
  tab = narrow.open(seed: 1)
  tab.click("Pause")
  narrow.tap(tab, 160.0, 107.5)
  wait(10s)
  expect tally(tab) == ["216 cords in 9 bands"]

  // At 20 rows a second, the cord arrives in under a second, where it would have taken three.
  tab.click("Hurry")
  wait(1s)
  expect tally(tab).last() == "1 flower"
  wait(26s)
  [plaiting, ended, _] =
    tally(tab).map(text => text.cut(' ').0.to_int() else 0) else panic("a figure is missing")
  expect ended > 20 and plaiting > 100 and plaiting + ended == 216
}

test "keys choose a tool, set the pace and begin again" {
  tab = open_tab("/")
  for (key, label) in [
    ("2", "red"), ("p", "Pebble"), ("b", "Bead"), ("k", "Pause"), ("f", "Hurry"),
  ] {
    expect tab.attribute(label, "aria-pressed") == "false"
    tab.press(key)
    expect tab.attribute(label, "aria-pressed") == "true"
  }

  tab.press("shift+n")
  expect tab.is_visible("apricot")
}

test "a brass tip stays in the braid wherever a cord has run out" {
  set_time_limit(16m)
  tab = narrow.open(seed: 1)
  tab.click("Hurry")
  wait(27s)
  tab.click("Pause")
  wait(5s)
  draw(tab)
  var world = World(1)
  while world.hanging.front_row() < 610 { world.step(0.2) }

  var ends = List<(F64, F64)>()
  for number in 550..595 {
    row = world.hanging.cloth.rows[number]
    for k, cord in row.cords {
      if cord.length == number + 1 and 95.0 < row.places[k].x < 285.0 {
        ends.push((row.places[k].x, wall.y_of(number + 1) - world.front()))
      }
    }
  }

  // The plaiting is held 336 pixels down, and the page may have been paused a row earlier or later.
  on_brass = [-3.0, 0.0, 3.0].map(
    slip => ends.count(
      ((x, y)) => looking.pixel(tab, (x - 90.0) * 2.4 + 0.6, 336.6 + y * 2.4 + slip).is_brass()
    )
  )
  expect ends.size > 12 and on_brass.any(count => count >= ends.size * 3 / 4)
}

test "a browser with no GPU is told so" {
  tab = open_tab("/")
  wait(1s)
  expect tab.is_visible("This page needs WebGPU.")
}

test "the arrows look ahead as soon as the page opens" {
  set_time_limit(4m)
  tab = narrow.open(seed: 1)
  for _ in 0..6 { tab.press("down") }
  expect tab.is_visible("Back to the plaiting")
}

test "the keys for looking around work whichever control has the focus" {
  set_time_limit(4m)
  tab = narrow.open(seed: 1)
  for control in [
    "pink", "red", "gold", "cream", "teal", "blue", "Pebble", "Bead", "Pause", "Hurry",
    "New hanging",
  ] {
    tab.focus(control)
    for _ in 0..6 { tab.press("down") }
    expect tab.is_visible("Back to the plaiting")
    for _ in 0..6 { tab.press("up") }
    expect not tab.is_visible("Back to the plaiting")
  }

  // The plaiting is above the middle of the window, so zooming in takes it off the top.
  tab.focus("Pause")
  for _ in 0..6 { tab.press("+") }
  expect tab.is_visible("Back to the plaiting")
  for _ in 0..6 { tab.press("-") }
  expect not tab.is_visible("Back to the plaiting")
}
