// The window shows 394 by 200 of the wall, and has caught up with plaiting at y = 500.
fn settled() -> Camera {
  var camera = Camera()
  camera.resize(1182.0, 600.0)
  camera.follow(500.0, 20.0)
  camera
}

fn is_close(a: (F64, F64), b: (F64, F64)) -> Bool { (a.0 - b.0).hypot(a.1 - b.1) < 0.001 }

test "it shows the whole width, with the plaiting a little above the middle" {
  expect is_close(settled().spot_under(0.0, 252.0), (-7.0, 500.0))
  expect is_close(settled().spot_under(1182.0, 552.0), (387.0, 600.0))
}

test "the bar is still in view a few seconds after the page opens" {
  var camera = Camera()
  camera.resize(1440.0, 800.0)
  for tenth in 0..20 { camera.follow(87.5 + F64(tenth) * 0.625, 0.1) }
  expect camera.spot_under(0.0, 0.0).1 < -12.0
}

test "what's under the fingers stays under them" {
  var camera = settled()
  held = camera.spot_under(300.0, 200.0)
  camera.move(Motion { x: 320.0, y: 190.0, dx: 20.0, dy: -10.0, scale: 3.0 }, 500.0)
  expect is_close(camera.spot_under(320.0, 190.0), held)
}

test "a camera that's moved back up the hanging stays there until it's called" {
  var camera = settled()
  camera.move(Motion { x: 0.0, y: 0.0, dy: 900.0 }, 500.0)
  camera.follow(510.0, 9.0)
  expect not camera.is_following() and is_close(camera.spot_under(591.0, 252.0), (190.0, 200.0))
  camera.go_back()
  camera.follow(510.0, 9.0)
  expect is_close(camera.spot_under(591.0, 252.0), (190.0, 510.0))
}

test "a camera that's sent ahead waits for the plaiting, and then follows it" {
  var camera = settled()
  camera.move(Motion { x: 0.0, y: 0.0, dy: -600.0 }, 500.0)
  camera.follow(690.0, 9.0)
  expect not camera.is_following()
  camera.follow(701.0, 9.0)
  expect camera.is_following()
}

test "no gesture loses the hanging" (moves: List<(i16, i16, u8)>) {
  var camera = settled()
  for (dx, dy, scale) in moves {
    motion = Motion { x: 50.0, y: 50.0, dx: F64(dx), dy: F64(dy), scale: 0.01 + F64(scale) / 50.0 }
    camera.move(motion, 500.0)
    (x, y) = camera.spot_under(591.0, 300.0)
    expect -7.0 <= x <= 387.0 and top <= y <= camera.bottom()
  }
}

test "standing back, it fits a hanging of any length, and leaves room for the tray" {
  rows = each(200, 300, 820)
  var camera = Camera(rows)
  camera.resize(1200.0, 750.0)
  camera.follow(wall.y_of(rows), 20.0)
  for _ in 0..100 { camera.stand_back(0.2) }
  expect 0.0 < camera.way_down(-8.0) < 0.06 and 0.84 < camera.way_down(wall.y_of(rows)) < 0.85
}
