import test_tabs { wait }
import ../cloth
import ../looking { draw, wide }
import ../playing { plait_rows, plaited, use }

fn dots_in(hanging: Hanging, number: Int) -> List<F64> {
  hanging.cloth.rows[number].places.filter(place => place.heads_right).map(place => place.x)
}

fn redness(tab: test_tabs.BrowserTab, x: F64, y: F64) -> F64 {
  seen = wide.look(tab, x, y + 0.15)
  seen.r - seen.g
}

test "a dot that's too near a pebble isn't lit, and the next one out is" with test_tabs {
  set_time_limit(16m)
  tab = wide.open()
  tab.click("red")
  draw(tab)
  xs = dots_in(plaited(Hanging(70), to: 70), 153)
  k = xs.find_where(x => (x - 214.85).abs() < 0.01) else panic("there's no dot there")
  expect redness(tab, xs[k - 1], 191.25) > 30.0
  expect redness(tab, xs[k], 191.25) < 10.0
  wide.tap(tab, 214.85, 191.25)
  expect tab.is_visible("Something is in the way there.")
}

test "the dots around a promised spot go out, whichever color is chosen" with test_tabs {
  set_time_limit(16m)
  tab = wide.open()
  tab.click("Pause")
  wide.tap(tab, 20.0, 175.0)
  tab.hover("Pause")
  wait(1s)
  var hanging = plaited(Hanging(70), to: 70)
  hanging.ask(cloth.Request { dye: 2, row: 140, x: 20.0 })

  // This row is just below the ring and its glow.
  xs = dots_in(hanging, 144)
  (near, far) =
    (xs.filter(x => 3.5 < (x - 20.0).abs() < 6.2), xs.filter(x => 6.3 < (x - 20.0).abs() < 10.0))
  expect near.size >= 2 and far.size >= 2
  for color in ["gold", "cream", "blue"] {
    tab.click(color)
    draw(tab)
    expect far.all(x => wide.look(tab, x, 180.15).brightness() > 120.0)
    expect near.all(x => wide.look(tab, x, 180.15).brightness() < 110.0)
  }
}

// The share of each figure's strokes that show as chalk, beside the gray pebble at (42, 219).
fn shares_chalked(tab: test_tabs.BrowserTab, world: World) -> List<F64> {
  beside = figures.of(world.hanging, rows_shown)
    .filter(figure => figure.stone.distance_to(42.0, 219.0) < 0.0)
  beside.map(figure => {
    seen = written(figure, world.hanging).map(line => {
      at = ((line.from + line.to) * 0.5 - world.camera.shown().top_left) * F32(wide.scale)
      looking.pixel(tab, F64(at.x), F64(at.y))
    })

    // A cord or a tip that's this light has far less blue in it than red, or far more.
    F64(seen.count(pixel => pixel.r > 110.0 and (pixel.r - pixel.b).abs() < 20.0)) / F64(seen.size)
  })
}

test "a pebble's figures are whole, and are gone when the loose ends are over them" with test_tabs {
  set_time_limit(16m)
  tab = wide.open()

  // This world keeps step with the page's, to say where its camera is.
  var world = World(70)
  world.camera.resize(1200.0, 750.0)
  world.step(0.2)
  for (frames, share) in [(74, 1.0), (15, 0.0)] {
    wait(200ms * (frames - 1))
    draw(tab)
    for _ in 0..frames { world.step(0.2) }
    expect shares_chalked(tab, world) == [share, share]
  }
}

test "every figure fades evenly, and none of it is left where a loose end can hang" {
  hanging = plaited(Hanging(70), to: 70)
  shown = figures.of(hanging, rows_shown)
  expect shown.size > 10
  for figure in shown {
    strokes = written(figure, hanging)
    top = strokes.map(stroke => min(stroke.from.y, stroke.to.y) - stroke.radius).min()
      else panic("it's blank")
    for (gap, strength) in [(-9.0, 0.0), (0.0, 0.0), (3.5, 0.5), (7.0, 1.0)] {
      front = top - F32(fringe.depth + gap)
      expect strokes.all(
        stroke => (F64(stroke.strength(stroke.to.y, front, 0.0)) - strength).abs() < 0.001
      )
    }
  }
}

test "a route isn't chalked once its call is undone, even if the cord keeps to it" {
  var world = World(15)
  world.tap(175.0, wall.y_of(139))
  use(edit world, :color(0), 166.0, wall.y_of(149))
  plait_rows(edit world, 25)
  expect trails(world).size == 2
  world.undo()
  expect world.hanging.draft.routes.size == 2 and trails(world).size == 1
}
