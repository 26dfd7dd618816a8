// Carvings are plain data, so that tests can measure them against the rules. They're drawn as
// they'd look on the bottom side, with x along the block and y from the inner edge down to the hem.

// How many of a carving's points make one of the rules' units.
pub const points_per_unit = 25.0

// A part of the design. Each cloth chooses its own dye for each.
pub type Ink = outline | hide | shade | bold | gold | pale | leaf | vine

pub type Style = outlined | flat | line(width: F64)

// `path` is in SVG's notation, and uses only M, L, C and Z.
pub data Shape { path: Text, ink: Ink, style: Style }

// Shapes that are scaled, turned clockwise, and then moved to x and y.
pub data Motif {
  shapes: List<Shape>,
  x: F64 = 0.0,
  y: F64 = 0.0,
  degrees: F64 = 0.0,
  scale: F64 = 1.0,
}

pub fn outlined(ink: Ink, take path: Text) -> Shape { Shape { path, ink, style: :outlined } }

pub fn flat(ink: Ink, take path: Text) -> Shape { Shape { path, ink, style: :flat } }

pub fn line(ink: Ink, width: F64, take path: Text) -> Shape {
  Shape { path, ink, style: :line(width) }
}

pub fn circle(x: F64, y: F64, radius: F64) -> Text {
  (left, right, top, bottom) = (x - radius, x + radius, y - radius, y + radius)
  pull = 0.552 * radius
  "M {point(left, y)} "
    + "C {point(left, y - pull)} {point(x - pull, top)} {point(x, top)} "
    + "C {point(x + pull, top)} {point(right, y - pull)} {point(right, y)} "
    + "C {point(right, y + pull)} {point(x + pull, bottom)} {point(x, bottom)} "
    + "C {point(x - pull, bottom)} {point(left, y + pull)} {point(left, y)} Z "
}

pub fn point(x: F64, y: F64) -> Text { "{x.to_fixed(1)} {y.to_fixed(1)}" }
