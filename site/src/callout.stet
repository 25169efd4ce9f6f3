// A short message beside a tap.
import page
import widgets/floating

// In pixels: the most that a callout spans, how far it stands above its spot, and
// what it keeps between itself and the toolbar or the window's edge.
const widest = 270.0
const gap = 16
const padding = 6

// What a callout has to keep clear of, from the bottom of the window up.
const toolbar_parts: List<Text> = [".tray", ".toolbar > :has(+ .tray)", ".plait-on", ".hint.keys"]

// Each has a new `number`, so that a screen reader hears the same words again.
data Message { number: Int, text: Text, x: F64, y: F64 }

var message: Message? = none
var count = 0

// Shows the text beside a pixel of the window, in place of any other.
pub action show(text: Text, x: F64, y: F64) {
  restart if running

  @count += 1
  @message = Message { number: @count, text, x, y: clear_of_toolbar(x, y) }
  await sleep(3s)
  @message = none
}

pub fn hide() { @message = none }

// Raises a spot until a callout above it would cover no part of the toolbar.
fn clear_of_toolbar(x: F64, y: F64) -> F64 {
  left = max(min(x - widest / 2.0, F64(Window.size().0 - padding) - widest), F64(padding))
  var raised = y
  for selector in toolbar_parts {
    part = page.rect(selector) else continue
    if part.x < left + widest and left < part.x + part.width {
      raised = min(raised, part.y + F64(gap - padding))
    }
  }

  raised
}

pub view Callout() {
  <div role="status">
    if @message is some(message) {
      <floating.Panel
        key={message.number}
        id="callout"
        popup_class="callout"
        anchor={:point(message.x, message.y)}
        placement={floating.Placement { side: :top, align: :center, gap, window_padding: padding }}
      >
        <p style.max-width="{widest}px">{message.text}</p>
      </floating.Panel>
    }
  </div>
}
