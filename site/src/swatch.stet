// A piece of cord in the page's own markup.
import ./palette { Color }

pub view Yarn(color: Color, ...span) {
  <span
    class="yarn"
    style.background-color="rgb({color.hex >> 16} {(color.hex >> 8) & 255} {color.hex & 255})"
    ...
  ></span>
}
