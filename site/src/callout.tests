import test_tabs { BoundingBox, BrowserTab, css, role, wait }
import ./looking { narrow, tap_pixel }

with test_tabs

const plaited = "That part is plaited already. Try below the loose ends."

// Checks that there's one callout, whole and clear of the toolbar. Returns its distance from a
// pixel.
fn distance_from(tab: BrowserTab, x: F64, y: F64) -> F64 {
  (box, window) = (tab.bounding_box(css(".callout")), tab.bounding_box(css("canvas")))
  expect box.x >= 0.0 and box.x + box.width <= window.width
  expect box.y >= 0.0 and box.y + box.height <= window.height
  expect not tab.overflows_horizontally(css(".callout"))
  expect not tab.bounding_boxes(css(".toolbar > *")).any(part => part.overlaps(box))
  (x.clamp(box.x, box.x + box.width) - x).hypot(y.clamp(box.y, box.y + box.height) - y)
}

test "on a phone, the reason for a refusal shows beside the latest tap for three seconds" {
  set_time_limit(4m)
  tab = looking.open_at("/?seed=70", 390, 800)
  tap_pixel(tab, 385.0, 200.0)
  expect tab.texts(role(:status)) == [plaited] and 5.0 < distance_from(tab, 385.0, 200.0) < 20.0
  wait(2s)
  tap_pixel(tab, 5.0, 120.0)
  expect tab.texts(role(:status)) == [plaited] and 5.0 < distance_from(tab, 5.0, 120.0) < 20.0
  wait(2900ms)
  expect tab.is_visible(plaited)
  wait(100ms)
  expect not tab.is_visible(plaited)
}

test "a tap goes through the reason, and one that's accepted takes it away" {
  set_time_limit(4m)
  tab = narrow.open(seed: 1)
  tab.click("teal")
  tab.click("Pause")

  // The first tap is on a bead, and the second is where its reason shows.
  narrow.tap(tab, 228.0, 125.0)
  (x, y) = narrow.on_screen(252.0, 107.5)
  expect distance_from(tab, x, y) == 0.0
  tap_pixel(tab, x, y)
  expect tab.count(css(".callout")) == 0
  tab.click("Hurry")
  wait(1s)
  expect tab.is_visible("1 flower")
}

test "wherever a tap is refused, the reason is inside the window and clear of the toolbar" {
  set_time_limit(4m)
  (width, height) = each((390, 800), (740, 360), (1200, 750))
  tab = looking.open_at("/?seed=70", width, height)

  // With the plaiting gone on below the window, every tap is refused.
  tab.click("Hurry")
  wait(16s)
  tab.click("Pause")
  for _ in 0..14 { tab.press("up") }
  (right, bottom, tray) = (F64(width) - 2.0, F64(height) - 2.0, tab.bounding_box(css(".tray")))
  for x in [2.0, tray.x - 3.0, right / 2.0 - 80.0, tray.x + tray.width + 3.0, right] {
    for y in [2.0, 60.0, tray.y - 100.0, tray.y - 3.0, bottom] {
      tap_pixel(tab, x, y)
      top = tab.bounding_box(css(".toolbar")).y
      expect tab.is_visible(plaited) and distance_from(tab, x, y) < 20.0 + max(y - top, 0.0)
    }
  }

  // In a wide window, the tray is nowhere near a corner.
  expect width < 1200 or distance_from(tab, right, bottom) < 20.0
}

test "the keys' tap has its reason beside the cross, or above the tray if the cross is behind it" {
  set_time_limit(4m)
  tab = narrow.open(seed: 1)
  tab.click("Hurry")
  wait(16s)
  tab.click("Pause")
  for _ in 0..14 { tab.press("up") }
  tab.press("w")
  tab.press("enter")
  expect distance_from(tab, 240.0, 552.0) < 20.0
  for _ in 0..26 { tab.press("s") }
  tab.press("enter")
  expect tab.is_visible(plaited) and distance_from(tab, 240.0, 760.0) < 170.0
}
