import test_tabs { css, open_tab }

// The browser spells a background color in its own way, and leaves a variable as it was set.
test "the tray, the panel's cords and its ground have the palette's colors" with test_tabs {
  tab = open_tab("/?seed=70")
  expect tab.attribute("gold", "style")?.contains("rgb(249, 177, 32)") == true
  tab.press("t")
  expect tab.attribute(css(".panel .body"), "style")?.contains("#1b2238") == true
  expect tab.attribute(css(".cuts tr:first-child .yarn"), "style")?.contains("rgb(236, 95, 155)")
    == true
}
