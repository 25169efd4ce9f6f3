// Tests that one press of a button or a key does just one thing.
import test_tabs { BrowserTab, css, wait }
import ./looking { wide }
import ./reading { cutting_list, question }

with test_tabs

// Seed 70's own cords, waiting for "Plait on".
fn waiting() -> BrowserTab {
  tab = wide.open()
  tab.press("t")
  tab.click("Hang it")
  wait(1s)
  tab
}

// A tap is either refused, which the page says, or can be undone.
fn has_tapped(tab: BrowserTab) -> Bool { tab.count(css(".callout")) > 0 or tab.is_enabled("Undo") }

test "a double click on Plait on only plaits" {
  set_time_limit(4m)
  tab = waiting()
  tab.double_click("Plait on")
  expect tab.attribute("Pause", "aria-pressed") == "false" and not has_tapped(tab)
}

fn hold_escape(tab: BrowserTab) {
  tab.key_down("escape")
  for _ in 0..4 { tab.key_repeat("escape") }
  tab.key_up("escape")
}

test "holding Escape at the question closes only the question" {
  set_time_limit(4m)
  tab = wide.open()
  tab.press("k")
  wide.tap(tab, 20.0, 175.0)
  tab.press("t")
  tab.type("Rows in band 1", "200")
  tab.click("Hang it")
  expect tab.is_visible(question)
  hold_escape(tab)
  expect not tab.is_visible(question) and tab.count(css(".panel")) == 1
  expect tab.value("Rows in band 1") == "200"
  tab.press("escape")
  expect tab.count(css("dialog")) == 0
}

test "holding Escape as a band is moved only puts the band back" {
  set_time_limit(4m)
  tab = wide.open()
  tab.press("t")
  tab.type("Rows in band 1", "200")
  tab.focus("Move Band 1")
  for key in ["space", "down"] { tab.press(key) }
  hold_escape(tab)
  wait(1s)
  expect tab.count(css(".panel")) == 1 and tab.value("Rows in band 1") == "200"
}

// Brings a button into view, which will leave the wall bare when it's pressed.
fn show(tab: BrowserTab, button: Str) {
  match button {
    "Hang it" | "Cancel" => tab.press("t")
    "Keep it" | "Discard" => tab.press("shift+n")
    "Back to the plaiting" => for _ in 0..6 { tab.press("down") }
    "Hang another" => {
      tab.press("f")
      wait(39s)
    }
    else => {}
  }

  wait(1s)
}

fn press_at(tab: BrowserTab, target: Str, x: F64, y: F64, is_finger: Bool) {
  if is_finger {
    tab.finger_down(target, x, y)
    tab.finger_up()
  } else {
    tab.point_at(target, x, y)
    tab.pointer_down()
    tab.pointer_up()
  }
}

// Presses the middle of a button, and returns where in the window that was.
fn press_button(tab: BrowserTab, button: Str, is_finger: Bool) -> (F64, F64) {
  box = tab.bounding_box(button)
  press_at(tab, button, box.width / 2.0, box.height / 2.0, is_finger)
  (box.x + box.width / 2.0, box.y + box.height / 2.0)
}

// The presses are as slow and as far apart as a person's may be. A press on the wall fails the test
// if anything covers it there.
test "whichever button uncovers the wall, the rest of a double or triple press doesn't tap it" {
  set_time_limit(8m)
  is_finger = each(false, true)
  tab = wide.open()
  for button in [
    "Back to the plaiting",
    "Cancel",
    "Hang another",
    "Hang it",
    "Plait on",
    "Keep it",
    "Discard",
  ] {
    show(tab, button)
    (x, y) = press_button(tab, button, is_finger)
    for _ in 0..2 {
      wait(450ms)
      press_at(tab, css("canvas"), x + if is_finger { 20.0 } else { 3.0 }, y, is_finger)
      expect not has_tapped(tab)
    }
  }
}

test "a press in the same place a second after a button's is a tap" {
  set_time_limit(4m)
  is_finger = each(false, true)
  tab = waiting()
  (x, y) = press_button(tab, "Plait on", is_finger)
  wait(1s)
  press_at(tab, css("canvas"), x, y, is_finger)
  expect has_tapped(tab)
}

test "a press somewhere else right after a button's is a tap, and so is each of two on the wall" {
  set_time_limit(4m)
  is_finger = each(false, true)
  tab = waiting()
  (x, y) = press_button(tab, "Plait on", is_finger)
  tab.press("b")
  for _ in 0..2 {
    press_at(tab, css("canvas"), x - 70.0, y - 60.0, is_finger)
    expect tab.is_enabled("Undo") and tab.count(css(".callout")) == 0
  }

  // The bead was dropped and picked up again.
  tab.press("z")
  expect tab.is_enabled("Undo")
}

test "a double press on Keep it doesn't color the cord that it uncovers" {
  set_time_limit(4m)
  is_finger = each(false, true)
  tab = waiting()
  tab.press("t")
  before = cutting_list(tab)
  cord = "Band 1, cord 22 of 24, cream"
  under = tab.bounding_box(cord)
  tab.click("Hang it")
  wait(1s)
  over = tab.bounding_box("Keep it")
  (x, y) = (under.x + under.width / 2.0, over.y + 4.0)
  if is_finger {
    press_at(tab, "Keep it", x - over.x, y - over.y, is_finger)
    wait(200ms)
    press_at(tab, cord, x - under.x, y - under.y, is_finger)
  } else {
    tab.point_at("Keep it", x - over.x, y - over.y)
    tab.double_click("Keep it")
  }

  expect cutting_list(tab) == before
  wait(1s)
  press_at(tab, cord, x - under.x, y - under.y, is_finger)
  expect cutting_list(tab) != before
}
