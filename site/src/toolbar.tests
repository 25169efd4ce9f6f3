import test_tabs { css, wait }
import ./wide

with test_tabs

fn hint_in(tab: test_tabs.BrowserTab) -> Text { tab.texts(css(".hint"))[0] }

test "the hint says when the chosen color is used up, and invites a tap for one that isn't" {
  set_time_limit(4m)
  tab = wide.open()
  expect hint_in(tab) == "Tap the gold dots to call that color there."
  wait(148_800ms)
  expect tab.has_text(css(".tally"), "4 cords in") and tab.is_visible("212 used up")
  expect hint_in(tab) == "Gold is used up. Choose another color."
}
