// A palette's colors in the page's own markup.
import colors
import ./palette { Color }

// A piece of cord.
pub view Yarn(color: Color, ...span) {
  <span class="yarn" style.background-color="{css_color(color.hex)}" ...></span>
}

// A color that a palette writes as 0xRRGGBB.
pub fn css_color(hex: u32) -> colors.Color {
  colors.rgb(u8.wrap(hex >> 16), u8.wrap(hex >> 8), u8.wrap(hex))
}
