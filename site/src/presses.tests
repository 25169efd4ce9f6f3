// Tests that one press of a button or a key does just one thing.
import test_tabs { BrowserTab, css, wait }
import ./wide

with test_tabs

const question = "Discard this hanging?"

// Seed 70's own cords, waiting for "Plait on".
fn threaded() -> BrowserTab {
  tab = wide.open()
  tab.press("t")
  tab.click("Hang it")
  wait(1s)
  tab
}

// A tap is either refused, which the page says, or can be undone.
fn has_tapped(tab: BrowserTab) -> Bool { tab.count(css(".callout")) > 0 or tab.is_enabled("Undo") }

test "a double click on Plait on only plaits" {
  set_time_limit(4m)
  tab = threaded()
  tab.double_click("Plait on")
  expect tab.attribute("Pause", "aria-pressed") == "false" and not has_tapped(tab)
}

fn hold_escape(tab: BrowserTab) {
  tab.key_down("escape")
  for _ in 0..4 { tab.key_repeat("escape") }
  tab.key_up("escape")
}

test "holding Escape at the question closes only the question" {
  set_time_limit(4m)
  tab = wide.open()
  tab.press("k")
  wide.tap(tab, 20.0, 175.0)
  tab.press("t")
  tab.type("Rows in band 1", "200")
  tab.click("Hang it")
  expect tab.is_visible(question)
  hold_escape(tab)
  expect not tab.is_visible(question) and tab.count(css(".panel")) == 1
  expect tab.value("Rows in band 1") == "200"
  tab.press("escape")
  expect tab.count(css("dialog")) == 0
}
