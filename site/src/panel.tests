import test_tabs { BrowserTab, css, open_blank_tab, open_tab, role, wait }
import ./looking { wide }
import ./reading { cutting_list, held, question, tally }
import ./samples

with test_tabs

test "the plaiting and the shortcuts wait for the panel, and Escape changes nothing" {
  set_time_limit(4m)
  tab = wide.open()
  tab.press("t")
  listed: List<Text> = [
    "pink 24 14,400", "red 40 24,000", "gold 32 19,200",
    "cream 48 28,800", "teal 24 14,400", "blue 48 28,800",
  ]
  expect cutting_list(tab) == listed and tab.is_checked("Strew stones")
  tab.click("Dusk")
  for key in ["k", "f", "p", "shift+n"] { tab.press(key) }
  wait(10s)
  tab.press("escape")
  expect tab.count(css("dialog")) == 0 and tab.attribute("gold", "aria-pressed") == "true"
  expect ["Pause", "Hurry"].all(pace => tab.attribute(pace, "aria-pressed") == "false")

  // This spot is 4 rows below the plaiting as the page opens.
  tab.click("Bead")
  wide.tap(tab, 190.0, 94.0)
  expect tab.is_visible("The cords couldn't part in time. Try farther down.")
  tab.click("Thread my own")
  expect cutting_list(tab) == listed
  tab.click("Cancel")
  tab.press("shift+n")
  expect not tab.is_visible(question) and tab.is_visible("apricot")
}

test "hanging over work asks first, and keeping it returns to the edits" {
  set_time_limit(4m)
  tab = wide.open()
  wide.tap(tab, 20.0, 175.0)
  tab.press("t")
  tab.click("Harbor")
  tab.click("Strew stones")
  tab.click("Hang it")
  expect tab.is_visible(question)
  tab.click("Keep it")
  expect tab.is_checked("Harbor") and not tab.is_checked("Strew stones")
  tab.click("Hang it")
  tab.press("escape")
  expect tab.is_checked("Harbor") and not tab.is_visible(question)
  tab.click("Hang it")
  tab.click("Discard")
  expect tab.count(css("dialog")) == 0 and tab.is_visible("foam")
  expect tally(tab) == ["216 cords in 9 bands"] and tab.attribute("Pause", "aria-pressed") == "true"

  hung = held(tab)
  expect hung.origin.seed == 70 and hung.log.is_empty() and hung.hanging.draft.stones().is_empty()

  // The gold would have arrived in row 140, and the maker would have had flowers by now.
  tab.click("Plait on")
  expect not tab.is_visible("Plait on")
  tab.click("Hurry")
  wait(10s)
  expect tally(tab).size == 1
  tab.press("shift+n")
  tab.click("Discard")
  expect tab.is_visible("flame") and tab.address() == "/"
}

// The colors of a band's cords, as a screen reader is told them.
fn colors_of(tab: BrowserTab, band: Int) -> List<Text> {
  cords = "[aria-label='Cords of band {band}'] button"
  count = tab.count(css(cords))
  List.filled_by(count, k => {
    said = tab.name_of(css("{cords}:nth-child({k + 1})"))
    said.strip_prefix("Band {band}, cord {k + 1} of {count}, ") else panic("it's called {said}")
  })
}

fn cord_at(band: Int, position: Int) -> Text {
  css("[aria-label='Cords of band {band}'] button:nth-child({position})")
}

fn stripes(runs: [(Size, Str)]) -> List<Text> {
  runs.flat_map(((count, color)) => List.filled(count, Text(color)))
}

fn first_band() -> List<Text> {
  stripes([(4, "cream"), (4, "blue"), (8, "gold"), (4, "blue"), (4, "cream")])
}

test "a click colors one cord, and a drag colors all that it passes, until it's canceled" {
  set_time_limit(4m)
  tab = wide.open()
  tab.press("t")
  expect tab.count(role(:toolbar)) == 9 and colors_of(tab, 1) == first_band()
  tab.click("Color with pink")
  tab.click(cord_at(1, 1))
  tab.hover(cord_at(1, 2))
  tab.press("5")
  tab.point_at(cord_at(1, 20), 14.0, 30.0)
  tab.pointer_down()
  tab.point_at(cord_at(1, 7), 14.0, 30.0)
  tab.pointer_up()
  tab.hover(cord_at(1, 3))
  expect colors_of(tab, 1)
    == stripes([(1, "pink"), (3, "cream"), (2, "blue"), (14, "teal"), (4, "cream")])
  expect cutting_list(tab)[0] == "pink 25 15,000"

  // A click outside the panel loses nothing.
  tab.point_at(css("dialog"), -20.0, 300.0)
  tab.pointer_down()
  tab.pointer_up()
  expect colors_of(tab, 1)[0] == "pink"
  tab.press("escape")
  tab.press("t")
  expect colors_of(tab, 1) == first_band()
}

test "a finger colors by sliding sideways, and scrolls by sliding up" {
  set_time_limit(4m)
  tab = looking.open_at("/?seed=70", 390, 800)
  tab.tap("Thread my own")
  tab.tap("Color with red")
  tab.finger_down(cord_at(1, 2), 14.0, 30.0)
  tab.finger_move(cord_at(1, 6), 14.0, 30.0)
  tab.finger_up()
  before = tab.bounding_box(cord_at(1, 1)).y
  tab.finger_down(cord_at(1, 10), 25.0, 30.0)
  tab.finger_move(cord_at(1, 10), 35.0, -120.0)
  tab.finger_up()
  expect tab.bounding_box(cord_at(1, 1)).y < before - 50.0
  expect colors_of(tab, 1) == stripes([(1, "cream"), (5, "red")]) + first_band()[6..]
}

fn expect_stopped(tab: BrowserTab, why: Str) {
  expect tab.texts(css(".panel > footer p")) == [why] and tab.is_disabled("Hang it")
}

fn keep_bands(tab: BrowserTab, count: Int) {
  while tab.count(role(:toolbar)) > count { tab.click("Remove band {count + 1}") }
}

test "nothing outside the limits can be hung, and the panel names the limit" {
  set_time_limit(4m)
  tab = open_tab("/?seed=70")
  tab.press("t")
  tab.click("Copy band 1")
  expect tab.is_visible("240 cords in 10 bands") and tab.is_enabled("Hang it")
  expect cutting_list(tab) == [
    "pink 24 14,400", "red 40 24,000", "gold 40 24,000",
    "cream 56 33,600", "teal 24 14,400", "blue 56 33,600",
  ]
  tab.click("Copy band 1")
  expect_stopped(tab, "A hanging has at most 240 cords, and this has 264.")
  keep_bands(tab, 0)
  expect_stopped(tab, "A hanging has 1 to 12 bands, and this has 0.")
  expect tab.is_focused("Add a band")
  tab.press("enter")
  for cords in ["3", "41"] {
    tab.type("Cords in band 1", cords)
    expect_stopped(tab, "Band 1 needs a whole number of cords, from 4 to 40.")
  }

  tab.type("Cords in band 1", "4")
  for rows in ["199", "821", "250.5", ""] {
    tab.type("Rows in band 1", rows)
    tab.press("tab")
    expect_stopped(tab, "Band 1 needs a whole number of rows, from 200 to 820.")
    expect cutting_list(tab) == ["gold 4 –"]
  }

  tab.type("Rows in band 1", "200")
  for _ in 0..12 {
    expect tab.is_enabled("Hang it")
    tab.click("Copy band 1")
  }

  expect_stopped(tab, "A hanging has 1 to 12 bands, and this has 13.")
}

test "the smallest and the largest threadings plait to their ends" {
  set_time_limit(4m)
  (bands, cords, rows) = each((1, 4, 200), (6, 40, 820))
  tab = wide.open()
  tab.press("t")
  keep_bands(tab, 1)
  tab.type("Cords in band 1", "{cords}")
  tab.type("Rows in band 1", "{rows}")
  for _ in 1..bands { tab.click("Copy band 1") }
  tab.click("Hang it")
  tab.click("Hurry")
  wait(1s * (rows / 20 + 1))
  expect tally(tab) == ["{bands * cords} used up"] and tab.is_visible("Hang another")
}

test "a band is moved by its handle, with the mouse or the keys" {
  set_time_limit(4m)
  tab = wide.open()
  tab.press("t")
  tab.type("Rows in band 1", "201")
  tab.type("Cords in band 2", "6")
  second = colors_of(tab, 2)
  tab.drag("Move Band 1", cord_at(2, 1))
  wait(1s)
  expect colors_of(tab, 1) == second and colors_of(tab, 2) == first_band()

  // Escape puts a band back, and leaves the panel open.
  for last_key in ["escape", "space"] {
    expect tab.value("Rows in band 2") == "201"
    tab.focus("Move Band 2")
    for key in ["space", "down", last_key] { tab.press(key) }
    wait(1s)
  }

  expect tab.value("Rows in band 3") == "201" and colors_of(tab, 3) == first_band()
}

fn is_inside(box: test_tabs.BoundingBox, width: F64, height: F64) -> Bool {
  box.x >= 0.0 and box.y >= 0.0 and box.x + box.width <= width and box.y + box.height <= height
}

fn on_a_phone() -> BrowserTab {
  tab = open_blank_tab()
  tab.add_touch_screen()
  tab.resize(390, 800)
  tab.visit("/?seed=70")
  tab
}

fn ends_in_red() -> List<Text> { first_band() + stripes([(15, "cream"), (1, "red")]) }

test "on a phone, the last of 40 cords is colored by touch, and everything is in reach" {
  set_time_limit(4m)
  tab = on_a_phone()
  expect tab.bounding_boxes(css(".tray, .tray button")).all(box => is_inside(box, 390.0, 800.0))
  tab.tap("Thread my own")
  tab.type("Cords in band 1", "40")
  tab.tap("Color with red")
  tab.tap(cord_at(1, 40))
  expect colors_of(tab, 1) == ends_in_red()
  expect tab.bounding_boxes(css(".cords button")).all(box => box.width >= 24.0)
  expect not tab.overflows_horizontally(css(".panel, .panel .body, .bands > li, .cuts"))

  tab.tap("Strew stones")
  tab.scroll_by(css(".preview"), 0.0, 900.0)
  footer = tab.bounding_box(css(".panel > footer"))
  expect tab.bounding_boxes(css(".cuts tr")).all(box => is_inside(box, 390.0, footer.y))
  tab.tap("Hang it")
  expect tally(tab) == ["232 cords in 9 bands"]
}

fn tab_to(tab: BrowserTab, target: Str, key: Str = "tab") {
  for _ in 0..20 {
    if not tab.is_focused(target) { tab.press(key) }
  }

  expect tab.is_focused(target) and is_inside(tab.bounding_box(target), 390.0, 800.0)
}

test "the last of 40 cords is colored by the keys alone" {
  set_time_limit(4m)
  tab = on_a_phone()
  tab.press("t")
  expect tab.is_focused("Carnival")
  tab_to(tab, "Cords in band 1")
  for _ in 0..16 { tab.press("up") }
  tab_to(tab, cord_at(1, 1))
  for key in ["end", "left", "right", "right", "2", "space"] { tab.press(key) }
  expect colors_of(tab, 1) == ends_in_red() and tab.is_focused("Band 1, cord 40 of 40, red")

  // Each band that's removed hands the focus to the next.
  tab_to(tab, "Remove band 2")
  for _ in 0..8 { tab.press("enter") }
  expect tab.is_focused("Remove band 1")
  tab_to(tab, css(".cuts"))
  tab_to(tab, "Hang it")
  tab.press("enter")
  expect tally(tab) == ["40 cords in 1 band"]
  tab_to(tab, "Plait on", key: "shift+tab")
}

// Threads the two bands of `samples.two_bands`.
fn thread_two_bands(tab: BrowserTab) {
  tab.press("t")
  keep_bands(tab, 2)
  tab.click("Strew stones")
  for (band, cords, rows, colors) in [
    (1, 12, 300, ["red", "gold", "cream"].list()),
    (2, 8, 200, ["blue", "teal"].list()),
  ] {
    tab.type("Cords in band {band}", "{cords}")
    tab.type("Rows in band {band}", "{rows}")
    for k, color in colors {
      tab.click("Color with {color}")
      tab.drag(cord_at(band, 2 * k + 1), cord_at(band, 2 * k + 2))
    }

    tab.click("Mirror band {band}")
  }
}

test "two bands hang as they were threaded, fill the window when they're finished, and stay" {
  set_time_limit(32m)
  tab = wide.open()
  thread_two_bands(tab)
  expect cutting_list(tab)
    == ["red 4 1,200", "gold 4 1,200", "cream 4 1,200", "teal 4 800", "blue 4 800"]
  tab.click("Hang it")
  expect tab.count(css("dialog")) == 0 and held(tab).origin.cords == :threaded(samples.two_bands)
  wait(20s)
  expect tally(tab) == ["20 cords in 2 bands"]

  // It began in row 10, and plaits a row in each frame.
  tab.click("Plait on")
  wait(200ms * 189)
  expect tally(tab).size == 1
  wait(200ms)
  expect tally(tab)[1] == "8 used up"
  wait(200ms * 99)
  expect tally(tab)[1] == "8 used up"
  wait(200ms)
  expect tally(tab) == ["20 used up"]

  wait(300s)
  looking.draw(tab)
  has_cords = [(30.0, true), (620.0, true), (650.0, false)].all(
    ((down, expected)) => List
        .filled_by(100, k => looking.pixel(tab, 500.0 + F64(k) * 2.0, down))
        .any(seen => seen.is_bright())
      == expected
  )
  expect has_cords and tally(tab) == ["20 used up"]
  tab.press("t")
  expect colors_of(tab, 1)
    == stripes([(2, "red"), (2, "gold"), (4, "cream"), (2, "gold"), (2, "red")])
  expect colors_of(tab, 2) == stripes([(2, "blue"), (4, "teal"), (2, "blue")])
  expect tab.value("Rows in band 1") == "300" and tab.value("Rows in band 2") == "200"
  expect tab.count(role(:toolbar)) == 2 and not tab.is_checked("Strew stones")
}

test "a waiting hanging says which color isn't threaded, and a reload keeps it with its bead" {
  set_time_limit(16m)
  tab = wide.open()
  thread_two_bands(tab)
  tab.click("Hang it")
  wait(200ms)
  tab.click("pink")
  expect tab.is_visible("No pink cord is threaded. Choose another color.")
  wide.tap(tab, 190.0, 125.0)
  expect tab.is_visible("No pink cord is threaded.")
  tab.click("Bead")
  wide.tap(tab, 190.0, 100.0)

  // This brings (190, 275) up to where (190, 165) was.
  tab.point_at(css("canvas"), 100.0, 500.0)
  tab.pointer_down()
  tab.point_at(css("canvas"), 100.0, 500.0 - 110.0 * wide.scale)
  tab.pointer_up()
  tab.click("blue")
  wide.tap(tab, 190.0, 165.0)
  expect tab.is_visible("No blue cord is long enough to get there.")
  reason = tab.bounding_box(css(".callout"))
  expect not tab.bounding_boxes(css(".toolbar > *")).any(part => part.overlaps(reason))

  address = tab.address()
  tab.reload()
  wait(5s)
  expect tally(tab) == ["20 cords in 2 bands"] and tab.is_visible("Plait on")
  tab.click("Copy link")
  expect tab.copied()?.ends_with(address) == true
  expect held(tab).hanging.front_row() == 10 and held(tab).hanging.draft.stones().size == 1
  looking.draw(tab)
  expect not wide.look(tab, 191.5, 101.5).is_linen()
}

test "a threaded color is chosen for me, and only a design of mine makes Hang another ask" {
  set_time_limit(8m)
  tab = wide.open()
  expect tab.attribute("gold", "aria-pressed") == "true"
  tab.press("t")
  keep_bands(tab, 3)
  for _ in 0..2 { tab.click("Remove band 1") }
  expect cutting_list(tab).map(line => Text(line.cut(' ').0)) == ["cream", "teal", "blue"]
  tab.type("Rows in band 1", "200")
  tab.click("Hang it")
  expect tab.attribute("cream", "aria-pressed") == "true"

  tab.click("Hurry")
  wait(11s)
  tab.click("Hang another")
  expect tab.is_visible(question)
  tab.click("Keep it")
  expect tally(tab) == ["24 used up"] and tab.is_visible("cream")
  tab.click("Hang another")
  tab.click("Discard")
  expect tally(tab) == ["216 cords in 9 bands"] and tab.is_visible("apricot")

  wait(42s)
  tab.click("Hang another")
  expect not tab.is_visible(question) and tab.is_visible("foam")
}
