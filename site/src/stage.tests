import test_tabs { BrowserTab, css, wait }
import ./looking { draw }
import ./wide

with test_tabs

// Each hanging has the next palette, and this is the third color of the one that shows.
fn third_color(tab: BrowserTab) -> Text { tab.name_of(css(".swatch:nth-child(3)")) }

// How many pixels of one line across the window are as bright as an unfaded cord.
fn bright_pixels(tab: BrowserTab, down: F64) -> Int {
  List
    .filled_by(120, k => 480.0 + F64(k) * 2.0)
    .count(across => looking.pixel(tab, across, down).brightness() > 150.0)
}

test "a hanging that's been worked on stays until another is asked for, and that one doesn't" {
  set_time_limit(8m)
  tab = wide.open()
  wide.tap(tab, 20.0, 175.0)
  tab.set_frame_rate(4)
  wait(300s)
  expect third_color(tab) == "gold" and tab.is_visible("216 used up")

  // The whole of it is in view, from just below the bar to its last cords.
  tab.set_frame_rate(5)
  draw(tab)
  expect bright_pixels(tab, 30.0) > 30 and bright_pixels(tab, 540.0) > 5
  expect bright_pixels(tab, 700.0) == 0

  tab.click("Hang another")
  expect third_color(tab) == "apricot"
  tab.click("Hurry")
  wait(60s)
  expect third_color(tab) == "foam"
}
