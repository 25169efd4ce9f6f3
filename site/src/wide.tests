// Helps a page test to play seed 70 in a window that shows the whole width of the wall.
import test_tabs { BrowserTab }
import ./looking { Seen }

// The window is 1200 by 750 pixels. It starts out showing the wall from x = -7 to 387, and from 26
// above the bar. The camera is still for 2 seconds.
pub const scale = 1200.0 / 394.0

fn on_screen(x: F64, y: F64) -> (F64, F64) { ((x + 7.0) * scale, (y + 26.0) * scale) }

pub fn open() -> BrowserTab { looking.open(seed: 70, width: 1200, height: 750) }

pub fn tap(tab: BrowserTab, x: F64, y: F64) {
  (across, down) = on_screen(x, y)
  looking.tap_pixel(tab, across, down)
}

pub fn look(tab: BrowserTab, x: F64, y: F64) -> Seen {
  (across, down) = on_screen(x, y)
  looking.pixel(tab, across, down)
}
