// The elephants. Each faces right, and stands with its feet at y = 73.
import ./shapes { Shape, circle, flat, line, outlined }

const back_and_head = "M 17 73 L 18 53 C 11 44 10 28 19 19 C 28 10 50 9 68 14 "
  + "C 72 7 84 4 93 8 C 101 11 105 19 105 27 "

const chest_and_legs =
  "C 90 46 85 47 82 47 C 80 56 80 64 82 73 L 68 73 L 66 55 " + "C 56 59 44 59 34 55 L 31 73 Z"

const curled_trunk = "C 106 38 105 48 108 55 C 110 60 115 59 114 52 L 120 51 "
  + "C 123 66 106 71 100 58 C 97 52 96 46 93 42 "

const raised_trunk = "C 107 33 114 34 117 29 C 120 23 115 15 124 8 L 128 13 "
  + "C 123 18 129 25 125 34 C 120 45 103 45 93 42 "

pub fn walking() -> List<Shape> {
  body(curled_trunk)
    + saddle_cloth()
    + face()
    + finery("M 92 37 C 98 42 107 41 114 34 C 111 45 98 48 90 42 Z")
}

pub fn trumpeting() -> List<Shape> {
  body(raised_trunk)
    + saddle_cloth()
    + face()
    + finery("M 93 38 C 98 46 106 49 115 47 C 107 54 95 51 89 42 Z")
}

pub fn calf(is_reaching: Bool) -> List<Shape> {
  blanket = [
    outlined(:gold, "M 31 13 C 40 10 52 10 61 12 C 63 44 29 44 31 13 Z"),
    outlined(:bold, circle(46.0, 22.0, 6.0)),
  ]

  body(if is_reaching { raised_trunk } else { curled_trunk }) + blanket + face()
}

fn body(trunk: Str) -> List<Shape> {
  [
    line(:outline, 1.8, "M 14 27 C 8 32 8 40 7 48"),
    outlined(:shade, "M 7 45 C 2 50 4 55 6 58 C 10 54 11 49 7 45 Z"),
    outlined(:shade, "M 29 50 L 37 73 L 48 73 L 44 50 Z M 57 50 L 53 73 L 64 73 L 70 50 Z"),
    outlined(:hide, "{back_and_head}{trunk}{chest_and_legs}"),
    line(:gold, 3.0, "M 19.5 66 L 30 66 M 69.5 66 L 79 66"),
  ]
}

fn saddle_cloth() -> List<Shape> {
  tassels = [(31.0, 46.0), (38.0, 48.5), (45.0, 49.0), (52.0, 48.5), (59.0, 46.0)]
  [
    flat(:pale, tassels.map(((x, y)) => circle(x, y, 2.1)).join("")),
    outlined(:gold, "M 28 14 C 40 10 52 10 62 12 L 62 41 C 52 47 38 47 28 41 Z"),
    outlined(:bold, "M 33 12.5 C 41 10.5 50 10.5 57 11.2 L 57 37 C 50 41 40 41 33 37 Z"),
    flat(
      :pale,
      "M 45 16 C 46 22 48 24 53 25.5 C 48 27 46 29 45 35 C 44 29 42 27 37 25.5 C 42 24 44 22 45 16 Z",
    ),
  ]
}

fn face() -> List<Shape> {
  [
    outlined(:shade, "M 83 17 C 73 10 63 19 66 31 C 68 43 77 47 82 38 C 86 31 87 22 83 17 Z"),
    line(:pale, 1.3, "M 79 20 C 73 18 69 24 71 30 C 72 35 75 38 77 36"),
    flat(:pale, circle(94.5, 26.0, 3.2)),
    flat(:outline, circle(95.2, 26.0, 1.8)),
  ]
}

fn finery(tusk: Str) -> List<Shape> {
  [
    outlined(:bold, "M 83 6 C 94 5 103 12 104.5 21 C 95 20 86 15 83 6 Z"),
    flat(:gold, circle(94.5, 13.0, 2.3)),
    outlined(:pale, tusk),
  ]
}
