// Tests taps on the wall, by the mouse and by the keys' aim.
import test_tabs { css, wait }
import ./looking { wide }
import ./playing { gold }
import ./reading { held, said }

with test_tabs

test "a right click is no tap, and a left click there a second later is" {
  set_time_limit(4m)
  tab = wide.open()
  tab.right_click(css("canvas"))
  expect said(tab).is_empty() and tab.is_disabled("Undo")
  wait(1s)
  tab.click(css("canvas"))
  [called] = held(tab).hanging.cloth.promises else panic("there isn't just one promise")
  expect :color(called.dye) == gold and (called.x - 190.0).abs() < 0.5
  expect said(tab).is_empty() and tab.is_enabled("Undo")
}
