// Tests taps on the wall, by the mouse and by the keys' aim.
import test_tabs { BrowserTab, css, wait }
import ./link
import ./looking { wide }
import ./palette
import ./playing { gold }
import ./reading { held, said }
import ./samples

with test_tabs

test "a right click is no tap, and a left click there a second later is" {
  set_time_limit(4m)
  tab = wide.open()
  tab.right_click(css("canvas"))
  expect said(tab).is_empty() and tab.is_disabled("Undo")
  wait(1s)
  tab.click(css("canvas"))
  [called] = held(tab).hanging.cloth.promises else panic("there isn't just one promise")
  expect :color(called.dye) == gold and (called.x - 190.0).abs() < 0.5
  expect said(tab).is_empty() and tab.is_enabled("Undo")
}

fn accent_band() -> BrowserTab {
  tab = looking.open_at("/#{link.write(samples.hung(samples.accent_band).record())}", 1200, 750)
  wait(1s)
  tab
}

test "a line of eight gold flowers is ringed, kept by a reload, and opens" {
  set_time_limit(8m)
  tab = accent_band()
  heights = List.filled_by(8, k => 60.0 + F64(k) * 20.0)

  // This brings the wall up by 40, so that the last spot is clear of the tray.
  tab.scroll_by(css("canvas"), 0.0, 40.0 * wide.scale)
  for y in heights {
    wide.tap(tab, 190.0, y - 40.0)
    expect said(tab).is_empty()
  }

  wide.tap(tab, 178.0, 21.0)
  expect said(tab) == ["That would keep a promised color from its spot."]
  tab.reload()
  wait(2s)
  looking.draw(tab)
  expect heights.all(y => wide.look(tab, 190.0, y).name(palette.all[0]) == "gold")
  tab.click("Plait on")
  tab.click("Hurry")
  wait(9s)
  expect tab.is_visible("8 flowers")
}

test "a bead lies just below the plaiting if it's clear of the cords, and is undone" {
  set_time_limit(4m)
  tab = accent_band()
  tab.press("b")
  wide.tap(tab, 190.0, 30.0)
  expect said(tab) == ["The cords couldn't part in time. Try farther down."]
  wide.tap(tab, 30.0, 30.0)
  expect said(tab).is_empty() and tab.is_enabled("Undo")
  tab.press("z")
  expect said(tab) == ["Undone."] and tab.is_disabled("Undo")
}
