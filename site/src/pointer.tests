// Tests taps on the wall, by the mouse and by the keys' aim.
import test_tabs { BrowserTab, css, wait }
import ./link
import ./looking { narrow, wide }
import ./palette
import ./playing { gold }
import ./reading { held, said, tally }
import ./samples

with test_tabs

test "a right click is no tap, and a left click there a second later is" {
  set_time_limit(4m)
  tab = wide.open()
  tab.right_click(css("canvas"))
  expect said(tab).is_empty() and tab.is_disabled("Undo")
  wait(1s)
  tab.click(css("canvas"))
  [called] = held(tab).hanging.cloth.promises else panic("there isn't just one promise")
  expect :color(called.dye) == gold and (called.x - 190.0).abs() < 0.5
  expect said(tab).is_empty() and tab.is_enabled("Undo")
}

fn accent_band() -> BrowserTab {
  tab = looking.open_at("/#{link.write(samples.hung(samples.accent_band).record())}", 1200, 750)
  wait(1s)
  tab
}

test "a line of eight gold flowers is ringed, kept by a reload, and opens" {
  set_time_limit(32m)
  tab = accent_band()
  heights = List.filled_by(8, k => 60.0 + F64(k) * 20.0)

  // This brings the wall up by 40, so that the last spot is clear of the tray.
  tab.scroll_by(css("canvas"), 0.0, 40.0 * wide.scale)
  for y in heights {
    wide.tap(tab, 190.0, y - 40.0)
    expect said(tab).is_empty()
  }

  wide.tap(tab, 178.0, 21.0)
  expect said(tab) == ["That would keep a promised color from its spot."]
  tab.reload()
  wait(2s)
  looking.draw(tab)
  expect heights.all(y => wide.look(tab, 190.0, y).name(palette.all[0]) == "gold")
  tab.click("Plait on")
  tab.click("Hurry")
  wait(9s)
  expect tab.is_visible("8 flowers")
}

test "a bead lies just below the plaiting if it's clear of the cords, and is undone" {
  set_time_limit(4m)
  tab = accent_band()
  tab.press("b")
  wide.tap(tab, 190.0, 30.0)
  expect said(tab) == ["The cords couldn't part in time. Try farther down."]
  wide.tap(tab, 30.0, 30.0)
  expect said(tab).is_empty() and tab.is_enabled("Undo")
  tab.press("z")
  expect said(tab) == ["Undone."] and tab.is_disabled("Undo")
}

fn press_times(tab: BrowserTab, key: Str, times: Int) {
  for _ in 0..times { tab.press(key) }
}

test "a color can be called with the keyboard alone" {
  set_time_limit(4m)
  tab = narrow.open(seed: 1)

  // That's row 121, and the maker's first flower can't open before row 151.
  press_times(tab, "w", 17)
  tab.press("enter")
  tab.press("f")
  wait(3s)
  expect tally(tab).last() == "1 flower"
}

test "the keys can drop and lift a stone wherever a mouse could, even from a button" {
  set_time_limit(4m)
  tab = narrow.open(seed: 1)
  tab.click("Pause")
  tab.click("Pebble")

  // That's the open linen at (127, 214), where a tap of the mouse then finds the pebble.
  press_times(tab, "a", 19)
  press_times(tab, "s", 2)
  tab.press("enter")
  tab.press("3")
  narrow.tap(tab, 127.0, 214.0)
  expect tab.is_visible("Something is in the way there.")
  wait(10s)

  // The keys go on from where they left off, and the second Enter finds the pebble gone.
  tab.press("p")
  tab.press("d")
  tab.press("enter")
  tab.press("3")
  tab.press("enter")
  expect not tab.is_visible("Something is in the way there.")
}

test "the keys can aim at every corner of the window, and no farther" {
  set_time_limit(4m)
  tab = narrow.open(seed: 1)
  for (key, times, x, y) in [
    ("w", 75, 240.0, 0.0), ("a", 35, 0.0, 0.0), ("s", 105, 0.0, 800.0), ("d", 65, 480.0, 800.0),
  ] {
    press_times(tab, key, times)
    cross = tab.bounding_box(css(".aim"))
    expect (cross.x + cross.width / 2.0 - x).hypot(cross.y + cross.height / 2.0 - y) < 1.0
  }
}

test "holding a key keeps the cross moving, but holding Enter taps just once" {
  set_time_limit(4m)
  tab = narrow.open(seed: 1)
  tab.click("Pause")
  tab.key_down("w")
  for _ in 0..16 { tab.key_repeat("w") }
  tab.key_up("w")
  cross = tab.bounding_box(css(".aim"))
  expect (cross.y + cross.height / 2.0 - 424.0).abs() < 1.0

  tab.key_down("enter")
  tab.key_repeat("enter")
  tab.key_up("enter")
  expect not tab.is_visible("Something is in the way there.")
  tab.press("enter")
  expect tab.is_visible("Something is in the way there.")
}
