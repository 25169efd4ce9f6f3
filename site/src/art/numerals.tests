test "17 is written in four strokes, side by side about its middle" {
  expect lines(17, vec2(100.0, 50.0), 16.0) == [
    (vec2(92.0, 44.0), vec2(94.0, 42.0)),
    (vec2(94.0, 42.0), vec2(94.0, 58.0)),
    (vec2(102.0, 42.0), vec2(110.0, 42.0)),
    (vec2(110.0, 42.0), vec2(104.0, 58.0)),
  ]
}
