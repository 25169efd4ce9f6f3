// Tests "Undo" on the page. What an undo does to the hanging is tested in history.tests.
import test_tabs { BrowserTab, css, open_blank_tab, role, wait }
import ./looking { draw, wide }
import ./palette
import ./playing
import ./reading { copied_link, held, record_in, said, tally }
import ./world { World }

with test_tabs

const too_late = "Too late to undo that."

fn paused() -> BrowserTab {
  tab = wide.open()
  tab.press("k")
  tab
}

// A patch of the wall around a spot, once the ripples have gone and the mouse is off it.
fn patch(tab: BrowserTab, x: F64, y: F64) -> List<looking.Seen> {
  tab.hover("Copy link")
  wait(1s)
  draw(tab)
  List.filled_by(400, k => wide.look(tab, x + F64(k % 20 - 10) * 0.9, y + F64(k / 20 - 15) * 1.25))
}

test "Z takes back a call, with its ring and its chalk, and the hanging stays worked on" {
  set_time_limit(32m)
  tab = paused()
  expect tab.is_disabled("Undo")
  wide.tap(tab, 100.0, 20.0)
  expect tab.is_disabled("Undo")
  before = patch(tab, 20.0, 175.0)
  wide.tap(tab, 20.0, 175.0)
  expect tab.is_enabled("Undo") and patch(tab, 20.0, 175.0) != before
  expect wide.look(tab, 20.0, 175.0).name(palette.all[0]) == "gold"

  tab.press("z")
  expect tab.texts(role(:status)) == ["Undone."] and patch(tab, 20.0, 175.0) == before
  expect tab.is_disabled("Undo") and tab.attribute("Pause", "aria-pressed") == "true"
  tab.press("shift+n")
  tab.click("Keep it")
  wide.tap(tab, 20.0, 175.0)
  expect said(tab).is_empty() and held(tab).hanging.cloth.promises.size == 1
}

test "Ctrl+Z and Cmd+Z pick up a bead that I dropped" {
  set_time_limit(4m)
  tab = paused()
  tab.press("b")
  for keys in ["ctrl+z", "meta+z"] {
    wide.tap(tab, 190.0, 160.0)
    expect held(tab).hanging.draft.stones().size == World(70).hanging.draft.stones().size + 1
    tab.press(keys)
    expect said(tab) == ["Undone."] and held(tab).hanging.draft == World(70).hanging.draft
  }
}

test "the button brings back the very same pebble, and leaves my color chosen" {
  set_time_limit(32m)
  tab = paused()
  tab.click("pink")
  before = patch(tab, 88.0, 178.0)
  tab.click("Pebble")
  wide.tap(tab, 100.0, 172.0)
  tab.click("pink")
  expect patch(tab, 88.0, 178.0) != before
  tab.click("Undo")
  expect patch(tab, 88.0, 178.0) == before and tab.attribute("pink", "aria-pressed") == "true"
}

// How many stones and promises the page's hanging has, beyond those that it began with.
fn added(tab: BrowserTab) -> (Int, Int) {
  hanging = held(tab).hanging
  (hanging.draft.stones().size - World(70).hanging.draft.stones().size, hanging.cloth.promises.size)
}

test "each Z undoes one more tap, even if it's held down or the page is reloaded" {
  set_time_limit(4m)
  tab = paused()
  wide.tap(tab, 20.0, 175.0)
  tab.press("b")
  for (x, y) in [(150.0, 170.0), (100.0, 172.0), (100.0, 20.0)] { wide.tap(tab, x, y) }
  expect added(tab) == (0, 1)
  tab.key_down("z")
  tab.key_repeat("z")
  tab.key_up("z")
  expect added(tab) == (1, 1)
  tab.reload()
  wait(2s)
  tab.press("z")
  expect added(tab) == (0, 1)
  tab.press("z")
  expect added(tab) == (0, 0)

  wait(3s)
  address = tab.address()
  tab.press("z")
  expect said(tab).is_empty() and tab.address() == address
}

test "once the flower is open it's too late, and the bead before it isn't undone in its place" {
  set_time_limit(4m)
  tab = wide.open()

  // This brings (190, 235) and (20, 175) up by 60, and so into the window.
  tab.point_at(css("canvas"), 100.0, 500.0)
  tab.pointer_down()
  tab.point_at(css("canvas"), 100.0, 500.0 - 60.0 * wide.scale)
  tab.pointer_up()
  tab.press("b")
  wide.tap(tab, 190.0, 175.0)
  tab.press("3")
  wide.tap(tab, 20.0, 115.0)
  wait(15s)
  address = tab.address()
  for _ in 0..2 {
    tab.press("z")
    expect said(tab) == [too_late] and tab.address() == address and tab.is_visible("1 flower")
  }

  tab.press("k")
  expect added(tab) == (1, 1)
}

test "a call that's undone while the plaiting runs opens no flower" {
  set_time_limit(4m)
  tab = wide.open()
  wide.tap(tab, 20.0, 175.0)
  wait(2s)
  tab.press("z")
  expect said(tab) == ["Undone."] and tab.attribute("Pause", "aria-pressed") == "false"
  wait(15s)
  expect tally(tab).size == 1
}

test "a pebble that the cords can no longer part for stays away, and the page says why" {
  set_time_limit(4m)
  tab = wide.open()
  tab.press("p")
  wide.tap(tab, 100.0, 172.0)
  wait(10s)
  tab.press("z")
  expect said(tab) == ["The cords couldn't part in time to put that back."]
  wait(1s)
  tab.press("z")
  expect said(tab) == [too_late]
}

test "the maker's call can't be undone, and her flower opens" {
  set_time_limit(4m)
  tab = wide.open()
  wait(10s)
  copied = record_in(copied_link(tab))
  [hers] = playing.replayed(copied).hanging.draft.requests() else panic("she has no call waiting")
  expect hers.dye == 1 and hers.distance_to(133.0, 211.0) < 1.0

  expect tab.is_disabled("Undo")
  tab.press("z")
  expect said(tab).is_empty()
  wait(10s)
  expect tab.is_visible("1 flower")
}

test "on a phone the tray has two rows, Undo works by touch, and Z waits for a panel or a question" {
  set_time_limit(4m)
  tab = open_blank_tab()
  tab.add_touch_screen()
  looking.load(tab, "/?seed=70", 390, 800)
  boxes = tab.bounding_boxes(css(".tray, .tray button"))
  expect boxes.all(
    box => box.x >= 0.0 and box.x + box.width <= 390.0 and box.y + box.height <= 800.0
  )
  middles = tab.bounding_boxes(css(".tray button")).map(box => (box.y + box.height / 2.0).round())
  expect middles.count(y => y == middles[0]) == 8 and middles.count(y => y == middles[8]) == 6

  tab.tap("Pause")
  tab.finger_down(css("canvas"), 195.0, 446.0)
  tab.finger_up()
  for opener in ["t", "shift+n"] {
    for key in [opener, "z", "ctrl+z", "escape"] { tab.press(key) }
    expect added(tab) == (0, 1) and tab.is_enabled("Undo")
  }

  tab.tap("Undo")
  expect added(tab) == (0, 0) and said(tab) == ["Undone."]
  news = tab.bounding_box(css(".callout"))
  expect not tab.bounding_boxes(css(".toolbar > *")).any(part => part.overlaps(news))

  // The button had the focus as it was disabled.
  tab.press("k")
  expect tab.attribute("Pause", "aria-pressed") == "false"

  two_rows = tab.bounding_box(css(".tray")).height
  tab.resize(360, 800)
  expect tab.bounding_box(css(".tray")).height == two_rows
}
