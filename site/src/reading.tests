// Helps a page test to read what the page says, and what its address holds.
import test_tabs { BrowserTab, css }
import ./link
import ./playing
import ./record { Record }
import ./world { World }

pub const question = "Discard this hanging?"

// The reason for a refusal, or the answer to an undo, while it shows.
pub fn said(tab: BrowserTab) -> List<Text> { tab.texts(css(".callout")) }

pub fn tally(tab: BrowserTab) -> List<Text> { tab.texts(css(".tally li")) }

pub fn cutting_list(tab: BrowserTab) -> List<Text> { tab.texts(css(".cuts tbody tr")) }

// Each hanging has the next palette, and this is the third color of the one that shows.
pub fn third_color(tab: BrowserTab) -> Text { tab.name_of(css(".swatch:nth-child(3)")) }

pub fn copied_link(tab: BrowserTab) -> Text {
  tab.click("Copy link")
  expect tab.is_visible("Link copied.")
  tab.copied() else panic("nothing was copied")
}

pub fn record_in(address: Str) -> Record {
  link.read(address.cut('#').1 else "") else panic("{address} holds no hanging")
}

// The hanging that the page's address holds.
pub fn held(tab: BrowserTab) -> World { playing.replayed(record_in(tab.address())) }
