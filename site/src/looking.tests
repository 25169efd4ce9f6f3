// Helps a page test to look at spots on the wall.
import test_tabs { BrowserTab, css, open_blank_tab, wait }
import ./palette { Palette }

// The window is 480 by 800 pixels. It starts out with 2.4 pixels for each cord spacing, and shows
// the wall from x = 90 to 290, and from 26 above the bar to 307 below it. The camera is still for 8
// seconds.
pub fn on_screen(x: F64, y: F64) -> (F64, F64) { ((x - 90.0) * 2.4, (y + 26.0) * 2.4) }

// Drawing in software is slow, so nothing is drawn until `draw` asks for it.
pub fn open(seed: Int = 1, width: Int = 480, height: Int = 800) -> BrowserTab {
  open_at("/?seed={seed}", width, height)
}

pub fn open_at(address: Str, width: Int, height: Int, browser: Str = "tab") -> BrowserTab {
  tab = open_blank_tab(browser: browser)
  load(tab, address, width, height)
  tab
}

pub fn load(tab: BrowserTab, address: Str, width: Int, height: Int) {
  tab.add_gpu()
  tab.resize(width, height)
  tab.set_frame_rate(5)
  tab.set_gpu_drawing(false)
  tab.visit(address)
  wait(200ms)
}

pub fn draw(tab: BrowserTab) {
  tab.set_gpu_drawing(true)
  wait(200ms)
  tab.set_gpu_drawing(false)
}

// Taps a spot on the wall, while the camera hasn't moved.
pub fn tap(tab: BrowserTab, x: F64, y: F64) {
  (across, down) = on_screen(x, y)
  tap_pixel(tab, across, down)
}

pub fn tap_pixel(tab: BrowserTab, across: F64, down: F64) {
  tab.point_at(css("canvas"), across, down)
  tab.pointer_down()
  tab.pointer_up()
}

pub data Seen { r: F64, g: F64, b: F64 }

pub fn pixel(tab: BrowserTab, x: F64, y: F64) -> Seen {
  color = tab.color_at(css("canvas"), x, y)
  Seen { r: F64(color.r), g: F64(color.g), b: F64(color.b) }
}

// The color at a spot on the wall, while the camera hasn't moved.
pub fn look(tab: BrowserTab, x: F64, y: F64) -> Seen {
  (across, down) = on_screen(x, y)
  pixel(tab, across, down)
}

pub fn Seen.brightness(self) -> F64 { max(max(@r, @g), @b) }

// The linen is the only thing that's this dark.
pub fn Seen.is_linen(self) -> Bool { @brightness() < 80.0 }

// Brass has more blue in it than a gold cord, and less than a cream one.
pub fn Seen.is_brass(self) -> Bool {
  @r > 150.0 and 0.72 < @g / @r < 0.88 and 0.33 < @b / @r < 0.6
}

// The name of the palette's color that this is most like, whether it's in light or in shade.
pub fn Seen.name(self, palette: Palette) -> Text {
  if @is_linen() { return "linen" }
  palette.colors.min_by(color => @difference(color.hex))?.name else "none"
}

fn Seen.difference(self, hex: u32) -> F64 {
  other = Seen { r: F64(hex >> 16), g: F64((hex >> 8) & 255), b: F64(hex & 255) }
  [(@r, other.r), (@g, other.g), (@b, other.b)].sum(
    ((mine, theirs)) => (mine / @brightness() - theirs / other.brightness()).abs()
  )
}
