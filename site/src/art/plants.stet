// Flowers, which are drawn around their hearts, and greenery, which grows up from its stalk's foot.
import math { tau }
import ./shapes { Shape, circle, flat, line, outlined, point }

pub fn marigold() -> List<Shape> {
  [
    outlined(:bold, round_petals(16, 41.0)),
    outlined(:gold, round_petals(16, 30.0, turn: 0.5)),
    outlined(:pale, round_petals(8, 19.0)),
    outlined(:bold, circle(0.0, 0.0, 7.5)),
  ]
}

pub fn sunflower() -> List<Shape> {
  [
    outlined(:bold, pointed_petals(16, 40.0, turn: 0.5)),
    outlined(:gold, pointed_petals(16, 43.0)),
    outlined(:shade, circle(0.0, 0.0, 18.0)),
    flat(:pale, pointed_petals(8, 14.0)),
    outlined(:bold, circle(0.0, 0.0, 4.0)),
  ]
}

pub fn jasmine() -> List<Shape> {
  [
    outlined(:bold, round_petals(8, 20.0, turn: 0.5)),
    outlined(:pale, pointed_petals(8, 23.0)),
    outlined(:gold, circle(0.0, 0.0, 5.5)),
  ]
}

pub fn poppy() -> List<Shape> {
  [
    outlined(:bold, round_petals(8, 21.0)),
    flat(:pale, pointed_petals(8, 13.0)),
    outlined(:shade, circle(0.0, 0.0, 5.0)),
  ]
}

pub fn lotus() -> List<Shape> {
  [
    outlined(:gold, pointed_petals(8, 22.0, turn: 0.5)),
    outlined(:bold, pointed_petals(8, 23.5)),
    outlined(:pale, round_petals(8, 10.0, turn: 0.5)),
    flat(:bold, circle(0.0, 0.0, 3.5)),
  ]
}

pub fn leaf() -> List<Shape> {
  [
    outlined(:leaf, "M 0 0 C -10 -7 -7 -17 0 -24 C 7 -17 10 -7 0 0 Z"),
    line(:pale, 1.0, "M 0 -4 L 0 -16"),
  ]
}

pub fn bud() -> List<Shape> {
  [
    line(:leaf, 2.0, "M 0 0 C -2 -8 2 -16 0 -26"),
    outlined(:leaf, "M 0 -10 C -7 -9 -12 -14 -13 -20 C -6 -20 -1 -16 0 -10 Z"),
    outlined(:leaf, "M 0 -10 C 7 -9 12 -14 13 -20 C 6 -20 1 -16 0 -10 Z"),
    outlined(:gold, "M 0 -25 C -7 -31 -4 -39 0 -44 C 4 -39 7 -31 0 -25 Z"),
    outlined(
      :bold,
      "M 0 -23 C -9 -23 -9 -32 -11 -39 C -5 -38 -1 -34 0 -30 C 1 -34 5 -38 11 -39 C 9 -32 9 -23 0 -23 Z",
    ),
  ]
}

// Petals come in eights, so that a diagonal through the heart leaves two halves that match. `turn`
// rotates the ring by that fraction of a petal.
pub fn round_petals(count: Int, radius: F64, turn: F64 = 0.0) -> Text {
  step = tau / F64(count)
  var path = ""
  for i in 0..count {
    middle = (F64(i) + turn) * step
    (from, to) = (middle - step / 2.0, middle + step / 2.0)
    path.add("M 0 0 L {polar(0.76 * radius, from)} ")
    path.add(
      "C {polar(1.11 * radius, from)} {polar(1.11 * radius, to)} {polar(0.76 * radius, to)} Z "
    )
  }

  path
}

pub fn pointed_petals(count: Int, radius: F64, turn: F64 = 0.0) -> Text {
  step = tau / F64(count)
  var path = ""
  for i in 0..count {
    middle = (F64(i) + turn) * step
    (belly, shoulder) = (0.75 * step, 0.35 * step)
    path.add(
      "M 0 0 C {polar(0.55 * radius, middle - belly)} {polar(0.8 * radius, middle - shoulder)} "
    )
    path.add("{polar(radius, middle)} ")
    path.add(
      "C {polar(0.8 * radius, middle + shoulder)} {polar(0.55 * radius, middle + belly)} 0 0 Z "
    )
  }

  path
}

fn polar(radius: F64, angle: F64) -> Text { point(radius * angle.cos(), radius * angle.sin()) }
