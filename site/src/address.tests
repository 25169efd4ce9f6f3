// Tests the page's address, and the links that it copies and opens.
import test_tabs { BrowserTab, becomes_true, css, open_tab, wait }
import ./copier { Copier }
import ./hanging
import ./link
import ./looking { draw, wide }
import ./palette
import ./playing { replayed }
import ./reading { copied_link, cutting_list, question, record_in, said, tally }
import ./record { Entry, Record }
import ./samples
import ./wall
import ./world { World }

with test_tabs

test "the address follows a hanging once it's worked on, and adds nothing to Back" {
  set_time_limit(4m)
  tab = wide.open()
  tab.visit("/?seed=70&again")
  wait(200ms)
  wide.tap(tab, 100.0, 20.0)
  tab.press("k")
  expect record_in(copied_link(tab)).origin.seed == 70 and tab.address() == "/?seed=70&again"
  wide.tap(tab, 20.0, 175.0)
  tapped = record_in(tab.address())
  expect tapped.log.size == 2

  tab.press("f")
  wait(1s)
  expect record_in(tab.address()) == tapped
  tab.press("k")
  expect record_in(tab.address()).row == tapped.row + 20
  expect copied_link(tab).ends_with(tab.address())
  tab.press("f")
  wait(38s)
  expect tab.is_visible("Hang another") and record_in(tab.address()).row > 820
  tab.click("Hang another")
  tab.click("Discard")
  expect tab.address() == "/"
  tab.back()
  expect tab.address() == "/?seed=70"
}

test "a seed past the last starts over from 0, in the address or at the next hanging" {
  tab = open_tab("/?seed=65606")
  expect replayed(record_in(copied_link(tab))).hanging == World(70).hanging

  tab.visit("/?seed=65535")
  tab.press("shift+n")
  next = replayed(record_in(copied_link(tab)))
  expect next.hanging.cloth.hung == hanging.Hanging(0).cloth.hung
    and next.palette().name == "Orchard"
  tab.press("t")
  expect cutting_list(tab)[0] == "plum 48 28,800"
}

type Refusing {}

Refusing is Copier {
  fn write(self, _text: Str) -> Copier.write { :refused }
}

test "the page says so if the browser won't copy" with Copier = Refusing {} {
  tab = open_tab("/?seed=70")
  tab.click("Copy link")
  expect tab.is_visible("The link couldn't be copied.") and not tab.is_visible("Link copied.")
}

const refusal = "That link can't be opened."

fn flowers(tab: BrowserTab) -> Int {
  tally(tab).first_where(line => line.contains("flower"))?.cut(' ').0.to_int() else 0
}

fn on_a_phone(record: Record, browser: Str) -> BrowserTab {
  tab = looking.open_at("/#{link.write(record)}", 390, 800, browser: browser)
  wait(400ms)
  tab
}

// How many pixels of a line across a phone are as bright as an unfaded cord.
fn bright_pixels(tab: BrowserTab, down: F64) -> Int {
  List
    .filled_by(130, k => F64(k) * 3.0)
    .count(across => looking.pixel(tab, across, down).is_bright())
}

test "a link opens the same hanging in another browser, paused or finished" {
  set_time_limit(32m)
  tab = wide.open()
  tab.press("shift+n")
  wait(200ms)
  strewn = hanging.Hanging(71).draft.stones().first_where(stone => 100.0 < stone.y < 170.0)
    else panic("there's no stone")
  wide.tap(tab, 190.0, 125.0)
  tab.press("p")
  for (x, y) in [(20.0, 200.0), (strewn.x, strewn.y), (190.0, 5.0)] { wide.tap(tab, x, y) }
  expect tab.has_text(css(".callout"), "plaited already")
  wait(60s)
  tab.press("3")
  looking.tap_pixel(tab, 600.0, 600.0)
  copied = record_in(copied_link(tab))
  expect copied.log.count(entry => entry.act() is :accepted_tap(..)) == 4

  // The link that the browser wrote is plaited here, as native code, to the same fingerprint.
  world = replayed(copied)
  (before, promises) = (flowers(tab), world.hanging.cloth.promises)
  expect before >= 3 and promises.size > before and not world.hanging.draft.stones().has(strewn)

  phone = on_a_phone(copied, "phone")
  wait(5s)
  expect phone.is_visible("apricot") and flowers(phone) == before
  expect record_in(copied_link(phone)) == copied

  // The plaiting is held 336 pixels down, and the promised spot is ringed below it.
  draw(phone)
  last = promises[promises.size - 1]
  (x, y) = (195.0 + (last.x - 190.0) * 2.4, 336.0 + (wall.y_of(last.row) - world.front()) * 2.4)
  expect looking.pixel(phone, x, y).name(palette.all[1]) == "apricot"
  expect bright_pixels(phone, 300.0) > 20
  tab.close()

  phone.click("Plait on")
  phone.click("Hurry")
  wait(4s)
  expect flowers(phone) >= promises.size
  expect becomes_true(30s, () => phone.is_visible("Hang another"))
  finished = record_in(copied_link(phone))
  ending = tally(phone)
  phone.close()

  third = on_a_phone(finished, "third")
  for pause in [0s, 30s] {
    wait(pause)
    draw(third)
    expect tally(third) == ending and not third.is_visible("Plait on")
    expect bright_pixels(third, 30.0) > 30 and bright_pixels(third, 580.0) > 3
    expect bright_pixels(third, 700.0) == 0
  }
}

test "a link with a call of mine and then the maker's opens finished, and too late to undo" {
  set_time_limit(4m)
  tab = open_tab(
    "/#uFCmyofEFEkzMEN1WbJfToX3_gChA8gEiDd1WWPBJl8C4gAAAAAAADRA4gAAAAAA4GVAABhGg0wW0pDp7ADA5-QYRhk9"
      + "A8EmXwLiAAAAAAAAAAAbJEybaQ"
  )
  wait(2s)
  expect tally(tab) == ["216 used up", "18 flowers"] and tab.is_visible("Hang another")
  tab.press("z")
  expect said(tab) == ["Too late to undo that."]
}

fn worked_on() -> Record {
  var world = World(70)
  world.hang_another()
  world.tap(190.0, 125.0)
  world.record()
}

test "a link that's cut short or couldn't have been made starts a fresh hanging" {
  set_time_limit(4m)
  good = worked_on()
  text = link.write(good)
  for bad in [
    Text(text[..text.size - 1]),
    Text(text[..text.size / 2]),
    samples.link_with_a_band_of(41),
    link.write(Record { ..good, row: 1_000_000_000 }),
    link.write(Record {
      ..good,
      log: good.log + [Entry(10, :accepted_tap(:color(2), 190.0, 125.0))],
    }),
  ] {
    tab = open_tab("/#{bad}")
    wait(1s)
    expect tab.is_visible(refusal) and tab.address() == "/" and tab.is_visible("gold")
    expect not tab.is_visible("Plait on")
    tab.press("shift+n")
    expect not tab.is_visible(question) and tab.is_visible("apricot")
    tab.close()
  }
}

test "a link that's pasted over work asks first, and a bad one leaves the work" {
  set_time_limit(4m)
  other = "/#{link.write(worked_on())}"
  tab = open_tab("/")
  tab.press("t")
  tab.click("Harbor")
  tab.click("Hang it")
  own = tab.address()
  tab.visit(other[..other.size - 1])
  wait(1s)
  expect tab.is_visible(refusal) and tab.is_visible("foam") and tab.address() == own
  tab.visit(other)
  wait(1s)
  expect not tab.is_visible("Opening the link…")
  tab.click("Keep it")
  expect tab.is_visible("foam") and tab.address() == own
  tab.visit(other)
  wait(1s)
  tab.click("Discard")
  expect tab.is_visible("apricot") and tab.is_visible("Plait on") and tab.address() == other
  tab.press("shift+n")
  expect tab.is_visible(question)
}

test "the page answers while a link is opening, and it can be left unopened" {
  set_time_limit(4m)
  var world = World(70)
  for _ in 0..300 {
    world.note_refusal()
    world.plait_row()
  }

  address = "/#{link.write(world.record())}"
  tab = open_tab(address)
  for key in ["escape", "escape", "enter"] { tab.press(key) }
  expect tab.is_visible("Opening the link…")
  tab.click("Don't open it")
  wait(2s)
  expect tab.count(css("dialog")) == 0 and tab.address() == "/" and not tab.is_visible("Plait on")
  tab.back()
  wait(2s)
  expect tab.is_visible("Plait on") and tab.address() == address
}
