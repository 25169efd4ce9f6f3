// Helps a page test to tap spots on the wall, and to look at them.
import test_tabs { BrowserTab, css, open_blank_tab, wait }
import ./palette { Palette }

// A window of `width` by `height` pixels, as the page opens in it. It has `scale` pixels for each
// cord spacing, and shows the wall from x = `left`, and from 26 above the bar.
pub data Viewport { width: Int, height: Int, scale: F64, left: F64 }

// This shows the wall from x = 90 to 290, down to y = 307. The camera is still for 8 seconds.
pub const narrow = Viewport { width: 480, height: 800, scale: 2.4, left: 90.0 }

// This shows the whole width of the wall. The camera is still for 2 seconds.
pub const wide = Viewport { width: 1200, height: 750, scale: 1200.0 / 394.0, left: -7.0 }

pub fn Viewport.open(self, seed: Int = 70) -> BrowserTab {
  open_at("/?seed={seed}", @width, @height)
}

// The pixel that shows a spot on the wall, while the camera hasn't moved.
pub fn Viewport.on_screen(self, x: F64, y: F64) -> (F64, F64) {
  ((x - @left) * @scale, (y + 26.0) * @scale)
}

pub fn Viewport.tap(self, tab: BrowserTab, x: F64, y: F64) {
  (across, down) = @on_screen(x, y)
  tap_pixel(tab, across, down)
}

pub fn Viewport.look(self, tab: BrowserTab, x: F64, y: F64) -> Seen {
  (across, down) = @on_screen(x, y)
  pixel(tab, across, down)
}

pub fn open_at(address: Str, width: Int, height: Int, browser: Str = "tab") -> BrowserTab {
  tab = open_blank_tab(browser: browser)
  load(tab, address, width, height)
  tab
}

// Drawing in software is slow, so nothing is drawn until `draw` asks for it.
pub fn load(tab: BrowserTab, address: Str, width: Int, height: Int) {
  tab.add_gpu()
  tab.resize(width, height)
  tab.set_frame_rate(5)
  tab.set_gpu_drawing(false)
  tab.visit(address)
  wait(200ms)
}

pub fn draw(tab: BrowserTab) {
  tab.set_gpu_drawing(true)
  wait(200ms)
  tab.set_gpu_drawing(false)
}

pub fn tap_pixel(tab: BrowserTab, across: F64, down: F64) {
  tab.point_at(css("canvas"), across, down)
  tab.pointer_down()
  tab.pointer_up()
}

pub data Seen { r: F64, g: F64, b: F64 }

pub fn pixel(tab: BrowserTab, x: F64, y: F64) -> Seen {
  color = tab.color_at(css("canvas"), x, y)
  Seen { r: F64(color.r), g: F64(color.g), b: F64(color.b) }
}

pub fn Seen.brightness(self) -> F64 { max(max(@r, @g), @b) }

// An unfaded cord is this bright.
pub fn Seen.is_bright(self) -> Bool { @brightness() > 150.0 }

// The linen is the only thing that's this dark.
pub fn Seen.is_linen(self) -> Bool { @brightness() < 80.0 }

// Brass has more blue in it than a gold cord, and less than a cream one.
pub fn Seen.is_brass(self) -> Bool {
  @r > 150.0 and 0.72 < @g / @r < 0.88 and 0.33 < @b / @r < 0.6
}

// The name of the palette's color that this is most like, whether it's in light or in shade.
pub fn Seen.name(self, palette: Palette) -> Text {
  if @is_linen() { return "linen" }
  palette.colors.min_by(color => @difference(color.hex))?.name else "none"
}

fn Seen.difference(self, hex: u32) -> F64 {
  other = Seen { r: F64(hex >> 16), g: F64((hex >> 8) & 255), b: F64(hex & 255) }
  [(@r, other.r), (@g, other.g), (@b, other.b)].sum(
    ((mine, theirs)) => (mine / @brightness() - theirs / other.brightness()).abs()
  )
}
