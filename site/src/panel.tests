import test_tabs { BrowserTab, css, wait }
import ./wide

with test_tabs

const question = "Discard this hanging?"

fn cutting_list(tab: BrowserTab) -> List<Text> { tab.texts(css(".cuts tbody tr")) }
fn tally(tab: BrowserTab) -> List<Text> { tab.texts(css(".tally li")) }

test "the plaiting and the shortcuts wait for the panel, and Escape changes nothing" {
  set_time_limit(4m)
  tab = wide.open()
  tab.press("t")
  listed: List<Text> = [
    "pink 24 14,400", "red 40 24,000", "gold 32 19,200",
    "cream 48 28,800", "teal 24 14,400", "blue 48 28,800",
  ]
  expect cutting_list(tab) == listed and tab.is_checked("Strew stones")
  tab.click("Dusk")
  for key in ["k", "f", "p", "shift+n"] { tab.press(key) }
  wait(10s)
  tab.press("escape")
  expect tab.count(css("dialog")) == 0 and tab.attribute("gold", "aria-pressed") == "true"
  expect ["Pause", "Hurry"].all(pace => tab.attribute(pace, "aria-pressed") == "false")

  // This spot is 4 rows below the plaiting as the page opens.
  tab.click("Bead")
  wide.tap(tab, 190.0, 94.0)
  expect tab.is_visible("The cords couldn't part in time. Try farther down.")
  tab.click("Thread my own")
  expect cutting_list(tab) == listed
  tab.click("Cancel")
  tab.press("shift+n")
  expect not tab.is_visible(question) and tab.is_visible("apricot")
}

test "hanging over work asks first, and keeping it returns to the edits" {
  set_time_limit(4m)
  tab = wide.open()
  wide.tap(tab, 20.0, 175.0)
  tab.press("t")
  tab.click("Harbor")
  tab.click("Strew stones")
  tab.click("Hang it")
  expect tab.is_visible(question)
  tab.click("Keep it")
  expect tab.is_checked("Harbor") and not tab.is_checked("Strew stones")
  tab.click("Hang it")
  tab.press("escape")
  expect tab.is_checked("Harbor") and not tab.is_visible(question)
  tab.click("Hang it")
  tab.click("Discard")
  expect tab.count(css("dialog")) == 0 and tab.is_visible("foam")
  expect tally(tab) == ["216 cords in 9 bands"] and tab.attribute("Pause", "aria-pressed") == "true"

  // The gold would have arrived in row 140, and the maker would have had flowers by now.
  tab.click("Plait on")
  expect not tab.is_visible("Plait on")
  tab.click("Hurry")
  wait(10s)
  expect tally(tab).size == 1
  tab.press("shift+n")
  tab.click("Discard")
  expect tab.is_visible("flame")
}
