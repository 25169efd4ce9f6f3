import test_tabs { css, wait }
import ./looking { wide }

with test_tabs

fn hint_in(tab: test_tabs.BrowserTab) -> Text { tab.texts(css(".hint:not(.keys)"))[0] }

test "the hint says when the chosen color is used up, and invites a tap for one that isn't" {
  set_time_limit(4m)
  tab = wide.open()
  expect hint_in(tab) == "Tap the gold dots to call that color there."

  // The last gold cord ends in row 812, which has no dots.
  wait(148s)
  expect hint_in(tab) == "No gold dots just now. Choose another color."
  wait(800ms)
  expect tab.has_text(css(".tally"), "4 cords in") and tab.is_visible("212 used up")
  expect hint_in(tab) == "Gold is used up. Choose another color."
  tab.click("cream")
  expect hint_in(tab) == "Tap the cream dots to call that color there."

  // The same dye has dots again in the next hanging.
  tab.click("gold")
  tab.click("New hanging")
  expect hint_in(tab) == "Tap the apricot dots to call that color there."
}

fn look_ahead(tab: test_tabs.BrowserTab) {
  for _ in 0..6 { tab.press("down") }
}

test "the button above the tray takes a click after the keys have been used" {
  set_time_limit(4m)
  tab = wide.open()
  tab.press("tab")
  look_ahead(tab)
  tab.click("Back to the plaiting")
  expect not tab.is_visible("Back to the plaiting")
}

test "no button moves when the hint about the keys comes or goes" {
  set_time_limit(4m)
  tab = looking.open_at("/?seed=1", each(390, 1200), 800)
  look_ahead(tab)
  tab.click("Pause")
  expect tab.texts(css(".hint")).is_empty()
  before = tab.bounding_boxes(css(".toolbar button"))
  tab.press("tab")
  expect tab.texts(css(".hint")) == ["Aim with W, A, S and D, and press Enter to tap."]
  expect tab.bounding_boxes(css(".toolbar button")) == before
}
