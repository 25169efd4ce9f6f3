// Tests when one hanging gives way to the next, and the question that's asked first.
import test_tabs { BrowserTab, becomes_true, css, wait }
import ./looking { draw, wide }
import ./reading { copied_link, question, record_in, third_color }

with test_tabs

// How many pixels of one line across the window are as bright as an unfaded cord.
fn bright_pixels(tab: BrowserTab, down: F64) -> Int {
  List
    .filled_by(120, k => 480.0 + F64(k) * 2.0)
    .count(across => looking.pixel(tab, across, down).is_bright())
}

test "a hanging that's been worked on stays until another is asked for, and that one doesn't" {
  set_time_limit(32m)
  tab = wide.open()
  wide.tap(tab, 20.0, 175.0)
  tab.set_frame_rate(4)
  wait(300s)
  expect third_color(tab) == "gold" and tab.is_visible("216 used up")

  // The whole of it is in view, from just below the bar to its last cords.
  tab.set_frame_rate(5)
  draw(tab)
  expect bright_pixels(tab, 30.0) > 30 and bright_pixels(tab, 540.0) > 5
  expect bright_pixels(tab, 700.0) == 0

  tab.click("New hanging")
  tab.click("Keep it")
  tab.click("Hang another")
  expect tab.is_visible(question) and third_color(tab) == "gold"
  tab.click("Discard")
  expect third_color(tab) == "apricot"
  tab.click("Hurry")
  wait(60s)
  expect third_color(tab) == "foam"
}

test "a hanging that's left alone stays for as long as it's paused at its end" {
  set_time_limit(32m)
  tab = wide.open()
  tab.press("f")
  expect becomes_true(45s, () => tab.is_visible("Hang another"))
  tab.press("k")
  wait(60s)
  draw(tab)
  expect third_color(tab) == "gold" and bright_pixels(tab, 30.0) > 30
  tab.press("k")
  expect becomes_true(18s, () => third_color(tab) == "apricot")
  expect record_in(copied_link(tab)).origin.seed == 71
}

fn worked_on() -> BrowserTab {
  tab = wide.open()
  wide.tap(tab, 20.0, 175.0)
  tab
}

fn has_flower(tab: BrowserTab) -> Bool { tab.has_text(css(".tally"), "flower") }

test "the plaiting waits for the question, and then carries on at its pace or is discarded" {
  set_time_limit(4m)
  tab = worked_on()
  tab.press("f")
  tab.press("shift+n")
  expect tab.is_visible(question) and tab.is_focused("Keep it")
  wait(10s)
  tab.press("shift+n")
  expect tab.is_visible(question) and third_color(tab) == "gold"

  // The flower is 69 rows away, at four rows to a frame, so no row was plaited meanwhile.
  tab.press("escape")
  expect not tab.is_visible(question)
  wait(3400ms)
  expect not has_flower(tab)
  wait(200ms)
  expect has_flower(tab)

  tab.click("New hanging")
  expect tab.is_visible(question) and tab.is_focused("Keep it")
  tab.click("Discard")
  expect not tab.is_visible(question) and third_color(tab) == "apricot"
  tab.press("shift+n")
  expect not tab.is_visible(question) and third_color(tab) == "foam"
}

test "while the question shows, taps on the wall and the other keys do nothing" {
  set_time_limit(4m)
  tab = worked_on()
  tab.click("Pause")
  tab.click("New hanging")
  wait(1s)

  // This tap would be refused, and it takes the focus off the question's buttons.
  tab.point_at(css("dialog"), -300.0, -200.0)
  tab.pointer_down()
  tab.pointer_up()
  for key in ["k", "f", "1", "p", "w", "shift+n", "down", "down", "down", "down", "down", "down"] {
    tab.press(key)
  }

  expect tab.is_visible(question)
  tab.click("Keep it")
  expect not tab.has_text(css("main"), "plaited already")
  expect tab.attribute("Pause", "aria-pressed") == "true"
  expect tab.is_visible("Tap the gold dots to call that color there.")
  expect tab.count(css(".aim")) == 0
}

test "a press that began before the question is no tap, and doesn't spoil the next" {
  set_time_limit(4m)
  tab = worked_on()
  tab.finger_down(css("canvas"), 300.0, 150.0)
  tab.press("shift+n")
  tab.finger_up()
  tab.click("Keep it")
  expect not tab.has_text(css("main"), "plaited already")
  wide.tap(tab, 100.0, 20.0)
  expect tab.has_text(css("main"), "plaited already")
}

test "a tap by the keys counts as work, and a refused one doesn't" {
  set_time_limit(4m)
  tab = wide.open()
  wide.tap(tab, 100.0, 20.0)
  tab.press("shift+n")
  expect not tab.is_visible(question) and third_color(tab) == "apricot"

  wait(200ms)
  tab.press("b")
  for _ in 0..6 { tab.press("w") }
  tab.press("enter")
  tab.press("shift+n")
  expect tab.is_visible(question)

  // Enter presses "Keep it".
  tab.press("enter")
  expect not tab.is_visible(question) and third_color(tab) == "apricot"
}
