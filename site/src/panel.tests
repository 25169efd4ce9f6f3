import test_tabs { BrowserTab, css, role, wait }
import ./looking
import ./wide

with test_tabs

const question = "Discard this hanging?"

fn cutting_list(tab: BrowserTab) -> List<Text> { tab.texts(css(".cuts tbody tr")) }
fn tally(tab: BrowserTab) -> List<Text> { tab.texts(css(".tally li")) }

test "the plaiting and the shortcuts wait for the panel, and Escape changes nothing" {
  set_time_limit(4m)
  tab = wide.open()
  tab.press("t")
  listed: List<Text> = [
    "pink 24 14,400", "red 40 24,000", "gold 32 19,200",
    "cream 48 28,800", "teal 24 14,400", "blue 48 28,800",
  ]
  expect cutting_list(tab) == listed and tab.is_checked("Strew stones")
  tab.click("Dusk")
  for key in ["k", "f", "p", "shift+n"] { tab.press(key) }
  wait(10s)
  tab.press("escape")
  expect tab.count(css("dialog")) == 0 and tab.attribute("gold", "aria-pressed") == "true"
  expect ["Pause", "Hurry"].all(pace => tab.attribute(pace, "aria-pressed") == "false")

  // This spot is 4 rows below the plaiting as the page opens.
  tab.click("Bead")
  wide.tap(tab, 190.0, 94.0)
  expect tab.is_visible("The cords couldn't part in time. Try farther down.")
  tab.click("Thread my own")
  expect cutting_list(tab) == listed
  tab.click("Cancel")
  tab.press("shift+n")
  expect not tab.is_visible(question) and tab.is_visible("apricot")
}

test "hanging over work asks first, and keeping it returns to the edits" {
  set_time_limit(4m)
  tab = wide.open()
  wide.tap(tab, 20.0, 175.0)
  tab.press("t")
  tab.click("Harbor")
  tab.click("Strew stones")
  tab.click("Hang it")
  expect tab.is_visible(question)
  tab.click("Keep it")
  expect tab.is_checked("Harbor") and not tab.is_checked("Strew stones")
  tab.click("Hang it")
  tab.press("escape")
  expect tab.is_checked("Harbor") and not tab.is_visible(question)
  tab.click("Hang it")
  tab.click("Discard")
  expect tab.count(css("dialog")) == 0 and tab.is_visible("foam")
  expect tally(tab) == ["216 cords in 9 bands"] and tab.attribute("Pause", "aria-pressed") == "true"

  // The gold would have arrived in row 140, and the maker would have had flowers by now.
  tab.click("Plait on")
  expect not tab.is_visible("Plait on")
  tab.click("Hurry")
  wait(10s)
  expect tally(tab).size == 1
  tab.press("shift+n")
  tab.click("Discard")
  expect tab.is_visible("flame")
}

// The colors of a band's cords, as a screen reader is told them.
fn colors_of(tab: BrowserTab, band: Int) -> List<Text> {
  cords = "[aria-label='Cords of band {band}'] button"
  count = tab.count(css(cords))
  List.filled_by(count, k => {
    said = tab.name_of(css("{cords}:nth-child({k + 1})"))
    said.strip_prefix("Band {band}, cord {k + 1} of {count}, ") else panic("it's called {said}")
  })
}

fn cord_at(band: Int, position: Int) -> Text {
  css("[aria-label='Cords of band {band}'] button:nth-child({position})")
}

fn stripes(runs: [(Size, Str)]) -> List<Text> {
  runs.flat_map(((count, color)) => List.filled(count, Text(color)))
}

fn first_band() -> List<Text> {
  stripes([(4, "cream"), (4, "blue"), (8, "gold"), (4, "blue"), (4, "cream")])
}

test "a click colors one cord, and a drag colors all that it passes, until it's canceled" {
  set_time_limit(4m)
  tab = wide.open()
  tab.press("t")
  expect tab.count(role(:toolbar)) == 9 and colors_of(tab, 1) == first_band()
  tab.click("Color with pink")
  tab.click(cord_at(1, 1))
  tab.hover(cord_at(1, 2))
  tab.press("5")
  tab.point_at(cord_at(1, 20), 14.0, 30.0)
  tab.pointer_down()
  tab.point_at(cord_at(1, 7), 14.0, 30.0)
  tab.pointer_up()
  tab.hover(cord_at(1, 3))
  expect colors_of(tab, 1)
    == stripes([(1, "pink"), (3, "cream"), (2, "blue"), (14, "teal"), (4, "cream")])
  expect cutting_list(tab)[0] == "pink 25 15,000"

  // A click outside the panel loses nothing.
  tab.point_at(css("dialog"), -20.0, 300.0)
  tab.pointer_down()
  tab.pointer_up()
  expect colors_of(tab, 1)[0] == "pink"
  tab.press("escape")
  tab.press("t")
  expect colors_of(tab, 1) == first_band()
}

test "a finger colors by sliding sideways, and scrolls by sliding up" {
  set_time_limit(4m)
  tab = looking.open(seed: 70, width: 390, height: 800)
  tab.tap("Thread my own")
  tab.tap("Color with red")
  tab.finger_down(cord_at(1, 2), 14.0, 30.0)
  tab.finger_move(cord_at(1, 6), 14.0, 30.0)
  tab.finger_up()
  before = tab.bounding_box(cord_at(1, 1)).y
  tab.finger_down(cord_at(1, 10), 25.0, 30.0)
  tab.finger_move(cord_at(1, 10), 35.0, -120.0)
  tab.finger_up()
  expect tab.bounding_box(cord_at(1, 1)).y < before - 50.0
  expect colors_of(tab, 1) == stripes([(1, "cream"), (5, "red")]) + first_band()[6..]
}
