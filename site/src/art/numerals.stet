// Numbers as they'd be written in chalk, in a few straight strokes.
import shading { Vec2, vec2 }

// Each digit is one line through points of a grid that's 4 wide and 8 high, given as x and then y.
const digits: List<Text> = [
  "10 30 41 47 38 18 07 01 10",
  "11 20 28",
  "01 10 30 41 43 08 48",
  "01 10 30 41 43 24 45 47 38 18 07",
  "38 30 05 45",
  "40 00 03 33 44 47 38 18 07",
  "30 10 02 07 18 38 47 45 34 14 05",
  "00 40 18",
  "14 03 01 10 30 41 43 34 14 05 07 18 38 47 45 34",
  "18 38 46 41 30 10 01 03 14 34 43",
]

// The lines that write a number this tall, with its middle at `center`.
pub fn lines(number: Size, center: Vec2, height: F32) -> List<(Vec2, Vec2)> {
  text = "{number}"
  var found = List<(Vec2, Vec2)>()
  for k, digit in text.bytes {
    corner = vec2(F32(k) * 6.0 - F32(text.size) * 3.0 + 1.0, -4.0)
    points = digits[digit - '0'].words()
      .list()
      .map(
        point => center + (corner + vec2(F32(point[0] - '0'), F32(point[1] - '0'))) * (height / 8.0)
      )
    for p in 1..points.size { found.push((points[p - 1], points[p])) }
  }

  found
}
