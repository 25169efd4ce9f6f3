// Tests the page's address, and the links that it copies and opens.
import test_tabs { BrowserTab, open_tab, wait }
import ./copier { Copier }
import ./link
import ./record { Record }
import ./wide

with test_tabs

fn held_in(address: Str) -> Record {
  link.read(address.cut('#').1 else "") else panic("{address} holds no hanging")
}

fn copied_link(tab: BrowserTab) -> Text {
  tab.click("Copy link")
  expect tab.is_visible("Link copied.")
  tab.copied() else panic("nothing was copied")
}

test "the address follows a hanging once it's worked on, and adds nothing to Back" {
  set_time_limit(4m)
  tab = wide.open()
  tab.visit("/?seed=70&again")
  wait(200ms)
  wide.tap(tab, 100.0, 20.0)
  tab.press("k")
  expect held_in(copied_link(tab)).origin.seed == 70 and tab.address() == "/?seed=70&again"
  wide.tap(tab, 20.0, 175.0)
  tapped = held_in(tab.address())
  expect tapped.taps.size == 2

  tab.press("f")
  wait(1s)
  expect held_in(tab.address()) == tapped
  tab.press("k")
  expect held_in(tab.address()).row == tapped.row + 20
  expect copied_link(tab).ends_with(tab.address())
  tab.press("f")
  wait(38s)
  expect tab.is_visible("Hang another") and held_in(tab.address()).row > 820
  tab.click("Hang another")
  expect tab.address() == "/"
  tab.back()
  expect tab.address() == "/?seed=70"
}

type Refusing {}

Refusing is Copier {
  fn write(self, _text: Str) -> Copier.write { :refused }
}

test "the page says so if the browser won't copy" with Copier = Refusing {} {
  tab = open_tab("/?seed=70")
  tab.click("Copy link")
  expect tab.is_visible("The link couldn't be copied.") and not tab.is_visible("Link copied.")
}
