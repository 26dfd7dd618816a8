// What's carved on each block. The vine and the flowers are placed by the rules' own numbers.
import ../rules/blocks { Block, Offset, band_depth }
import ./elephants
import ./plants
import ./shapes { Motif, Shape, line, point, points_per_unit }

pub const vine_width = 4.5

// Something that grows from the vine at x, and leans clockwise from upright.
type Shoot = leaf(x: F64, degrees: F64) | bud(x: F64, degrees: F64, scale: F64)

pub fn carving(block: Block) -> List<Motif> {
  var motifs = shoots(block).map(shoot => grow(block, shoot))
  motifs.push(Motif { shapes: [line(:vine, vine_width, vine_path(block))] })
  motifs + flower(block) + protected_figures(block)
}

fn protected_figures(block: Block) -> List<Motif> {
  match block {
    :elephant => [Motif { shapes: elephants.walking() }]
    :trumpeter => [Motif { shapes: elephants.trumpeting() }]
    :calf => [Motif { shapes: elephants.calf(false), x: 1.0, y: 33.0, scale: 0.8 }]
    :mother => [
      Motif { shapes: elephants.calf(true), x: 5.0, y: 27.0, scale: 0.63 },
      Motif { shapes: elephants.walking(), x: 75.0 },
    ]
    else => []
  }
}

fn flower(block: Block) -> List<Motif> {
  :flower(along, _, _) = block.figure else return []
  [Motif { shapes: petals(block), x: F64(along) * points_per_unit, y: vine_y(block, along) }]
}

table petals(block: Block) -> List<Shape> {
  :marigold  => plants.marigold()
  :sunflower => plants.sunflower()
  :jasmine   => plants.jasmine()
  :poppy     => plants.poppy()
  :lotus     => plants.lotus()
  else       => []
}

table shoots(block: Block) -> List<Shoot> {
  :elephant  => hanging_leaves(5)
  :trumpeter => hanging_leaves(5) + [Shoot.bud(128.0, 168.0, 0.75)]
  :calf      => List.filled_by(4, i => Shoot.leaf(3.0 + 25.0 * F64(i), 48.0))
  :mother    => hanging_leaves(8)
  :marigold  => []
  :sunflower => [:bud(103.0, 8.0, 1.1), :leaf(104.0, 165.0)]
  :jasmine   => [:bud(25.0, 0.0, 1.55), :leaf(58.0, 0.0), :leaf(56.0, 155.0)]
  :poppy     => [:bud(25.0, 0.0, 1.55)]
  :lotus     => [:bud(25.0, 180.0, 1.3), :bud(75.0, 180.0, 1.55), :leaf(18.0, 48.0), :leaf(106.0, 25.0), :leaf(110.0, 180.0)]
  :tendril   => [:bud(24.0, 4.0, 1.2), :leaf(22.0, 205.0)]
  :curl      => [:bud(24.0, 176.0, 1.2), :leaf(22.0, -25.0)]
  :sprig     => [:bud(37.5, 0.0, 1.0), :bud(37.5, 180.0, 1.0), :leaf(20.0, -40.0), :leaf(20.0, 220.0), :leaf(55.0, 40.0), :leaf(55.0, 140.0)]
  :creeper   => [:bud(22.0, 0.0, 1.25), :bud(78.0, 180.0, 1.25), :leaf(56.0, -10.0), :leaf(44.0, 170.0)]
}

fn hanging_leaves(count: Size) -> List<Shoot> {
  List.filled_by(count, i => Shoot.leaf(3.0 + 25.0 * F64(i), 132.0))
}

fn grow(block: Block, shoot: Shoot) -> Motif {
  match shoot {
    :leaf(x, degrees) => Motif { shapes: plants.leaf(), x, y: root_y(block, x), degrees }
    :bud(x, degrees, scale) => Motif {
      shapes: plants.bud(),
      x,
      y: root_y(block, x),
      degrees,
      scale,
    }
  }
}

fn root_y(block: Block, x: F64) -> F64 {
  along = (x / points_per_unit).floor().to_int_clamped(0, block.length - 1)
  (from, to) = (vine_y(block, along), vine_y(block, along + 1))
  from + (to - from) * (x / points_per_unit - F64(along))
}

fn vine_y(block: Block, along: Offset) -> F64 {
  (F64(band_depth) - F64(block.vine_halves(along)) / 2.0) * points_per_unit
}

// A smooth curve through the depths that the rules give for each unit.
fn vine_path(block: Block) -> Text {
  third = points_per_unit / 3.0
  var path = "M {point(0.0, vine_y(block, 0))}"
  for along in 1..=block.length {
    (x, y) = (F64(along) * points_per_unit, vine_y(block, along))
    leaving = point(x - 2.0 * third, vine_y(block, along - 1) + vine_rise(block, along - 1) / 3.0)
    arriving = point(x - third, y - vine_rise(block, along) / 3.0)
    path.add(" C {leaving} {arriving} {point(x, y)}")
  }

  path
}

// The vine is level except in the middle of a bend, so one block's runs smoothly into the next's.
fn vine_rise(block: Block, along: Offset) -> F64 {
  if along == 0 or along == block.length { return 0.0 }
  before = vine_y(block, along) - vine_y(block, along - 1)
  after = vine_y(block, along + 1) - vine_y(block, along)
  if before == after { after } else { 0.0 }
}
