// What a cloth is, the eight that are always in stock, and a border that's known to work for each.
import ./blocks { Block }
import ./rows { Laid }

pub type Count = Int where 0 <= it <= 99

pub const shortest_side = 22
pub const longest_side = 48

pub type Length = Int where shortest_side <= it <= longest_side

// How many gaps of one unit each side may have.
pub type Gaps = Int where 0 <= it <= 2

// Its work is saved under its `name`, and `herd` is how many elephants the customer hopes for.
pub data Cloth {
  name: Text,
  label: Text,
  width: Length,
  height: Length,
  gaps: Gaps,
  blocks: Set<Block>,
  colors: Stock,
  herd: Count,
}

pub table Stock | label: Str       | width: Length | height: Length | gaps: Gaps | herd: Count {
  tray          | "Tray cloth"     | 30            | 22             | 1          | 10
  tea           | "Tea cloth"      | 29            | 24             | 0          | 14
  nursery       | "Nursery cloth"  | 31            | 24             | 1          | 14
  picnic        | "Picnic cloth"   | 33            | 26             | 0          | 18
  supper        | "Supper cloth"   | 34            | 27             | 1          | 14
  festival      | "Festival cloth" | 37            | 25             | 0          | 18
  wedding       | "Wedding cloth"  | 40            | 30             | 0          | 20
  palace        | "Palace cloth"   | 44            | 30             | 2          | 30
}

pub fn Stock.cloth(self) -> Cloth {
  Cloth {
    name: @name,
    label: @label,
    width: @width,
    height: @height,
    gaps: @gaps,
    blocks: Set.of(blocks_for(self)),
    colors: self,
    herd: @herd,
  }
}

pub fn is_in_stock(name: Str) -> Bool { Stock.from_name(name) is not none }

// The sides run counterclockwise, and each one starts at its `corner`.
pub table Side | label: Str | corner: Str {
  bottom       | "Bottom"   | "bottom left"
  right        | "Right"    | "bottom right"
  top          | "Top"      | "top right"
  left         | "Left"     | "top left"
}

pub fn Side.next(self) -> Side { Side.all[(Int(self) + 1) % 4] }

pub fn Side.opposite(self) -> Side { Side.all[(Int(self) + 2) % 4] }

pub fn Side.previous(self) -> Side { Side.all[(Int(self) + 3) % 4] }

pub fn Side.and_the_rest(self) -> [Side; 4] { [self, @next(), @opposite(), @previous()] }

pub fn Side.is_long(self) -> Bool { self is :bottom | :top }

pub fn Cloth.length(self, side: Side) -> Length {
  if side.is_long() { @width } else { @height }
}

// Where a side's point lies on the cloth, as x and y from the border's top left corner. All four
// numbers count in parts of a unit.
pub spec fn Cloth.point(self, side: Side, along: Int, depth: Int, parts: Int) -> (Int, Int) {
  match side {
    :bottom => (along, parts * @height - depth)
    :right => (parts * @width - depth, parts * @height - along)
    :top => (parts * @width - along, depth)
    :left => (depth, along)
  }
}

// A side's opposite, which Repeat copies it to, starts at the far corner of the cloth.
claim every cloth: Cloth {
  every side: Side {
    (x, y) = cloth.point(side, 0, 0, 1)
    cloth.point(side.opposite(), 0, 0, 1) == (cloth.width - x, cloth.height - y)
  }
}

// The advice names each corner for where it really is.
claim every cloth: Cloth {
  every side: Side {
    (x, y) = cloth.point(side, 0, 0, 1)
    side.corner == match (y == 0, x == 0) {
      (true, true) => "top left"
      (true, false) => "top right"
      (false, true) => "bottom left"
      (false, false) => "bottom right"
    }
  }
}

// The blocks that are set out for a cloth.
table blocks_for(stock: Stock) -> List<Block> {
  :tray     => [:elephant, :marigold, :tendril, :sprig]
  :tea      => [:elephant, :trumpeter, :marigold, :jasmine, :tendril]
  :nursery  => [:calf, :marigold, :lotus, :curl, :sprig]
  :picnic   => [:trumpeter, :mother, :sunflower, :jasmine, :tendril, :sprig]
  :supper   => [:elephant, :calf, :sunflower, :lotus, :sprig, :creeper]
  :festival => [:trumpeter, :calf, :poppy, :lotus, :curl, :creeper]
  :wedding  => [:trumpeter, :calf, :mother, :marigold, :lotus, :tendril, :creeper]
  :palace   => Block.all.map(block => block)
}

pub fn Cloth.offers(self, block: Block) -> Bool { @blocks.has(block) }

// Whether one is the other, or came of it by a change of blocks.
pub fn Cloth.is_version_of(self, other: Cloth) -> Bool {
  Cloth { ..self, blocks: other.blocks, herd: other.herd } == other
}

// In the order that the tray shows them.
pub fn Cloth.offered(self) -> List<Block> { Block.all.filter(block => @offers(block)) }

expect Stock.tray.cloth().offered() == [:elephant, :marigold, :tendril, :sprig]

// In each known border, opposite sides are the same.
pub fn known_side(stock: Stock, side: Side) -> List<Laid> {
  if side.is_long() { known_long_side(stock) } else { known_short_side(stock) }
}

fn known_long_side(stock: Stock) -> List<Laid> {
  match stock {
    :tray => [
      put(:marigold, 0), put(:tendril, 4), put(:elephant, 6), put(:elephant, 11),
      put(:elephant, 16), flip(:tendril, 21), put(:sprig, 23), put(:marigold, 26),
    ]
    :tea => [
      put(:jasmine, 0), put(:tendril, 3), put(:elephant, 5), put(:elephant, 10),
      put(:elephant, 15), put(:trumpeter, 20), flip(:jasmine, 26),
    ]
    :nursery => [
      flip(:lotus, 1), put(:calf, 6), put(:calf, 10), put(:calf, 14),
      put(:calf, 18), flip(:curl, 22), put(:sprig, 24), put(:marigold, 27),
    ]
    :picnic => [
      put(:sunflower, 0), put(:mother, 5), put(:mother, 13), put(:trumpeter, 21),
      put(:sprig, 27), flip(:jasmine, 30),
    ]
    :supper => [
      flip(:lotus, 1), put(:calf, 6), flip(:creeper, 10), put(:elephant, 14),
      put(:elephant, 19), put(:elephant, 24), flip(:sunflower, 29),
    ]
    :festival => [
      put(:poppy, 0), put(:creeper, 2), put(:calf, 6), put(:calf, 10),
      put(:calf, 14), put(:calf, 18), put(:calf, 22), put(:calf, 26),
      flip(:curl, 30), flip(:lotus, 32),
    ]
    :wedding => [
      put(:marigold, 0), put(:tendril, 4), put(:mother, 6), put(:mother, 14),
      put(:mother, 22), put(:trumpeter, 30), put(:marigold, 36),
    ]
    :palace => [
      put(:poppy, 0), put(:mother, 2), put(:mother, 10), put(:elephant, 18),
      put(:poppy, 23), put(:mother, 25), put(:mother, 33), put(:poppy, 42),
    ]
  }
}

fn known_short_side(stock: Stock) -> List<Laid> {
  match stock {
    :tray => [
      put(:marigold, 0), put(:tendril, 4), put(:elephant, 6), put(:elephant, 11),
      flip(:tendril, 16), put(:marigold, 18),
    ]
    :tea => [
      put(:jasmine, 0), put(:tendril, 3), put(:elephant, 5), put(:elephant, 10),
      put(:trumpeter, 15), flip(:jasmine, 21),
    ]
    :nursery => [
      put(:marigold, 0), put(:curl, 4), put(:calf, 6), put(:calf, 10),
      put(:calf, 14), put(:lotus, 18),
    ]
    :picnic => [
      put(:jasmine, 0), put(:tendril, 3), put(:mother, 5), put(:mother, 13),
      flip(:sunflower, 21),
    ]
    :supper => [
      put(:sunflower, 0), put(:creeper, 5), put(:calf, 9), put(:calf, 13),
      put(:calf, 17), put(:lotus, 21),
    ]
    :festival => [
      put(:lotus, 0), put(:curl, 5), put(:calf, 7), put(:calf, 11),
      put(:calf, 15), flip(:creeper, 19), put(:poppy, 23),
    ]
    :wedding => [
      put(:marigold, 0), flip(:lotus, 4), put(:calf, 9), put(:calf, 13),
      put(:calf, 17), put(:lotus, 21), put(:marigold, 26),
    ]
    :palace => [
      put(:poppy, 0), put(:mother, 3), put(:mother, 11), put(:mother, 19),
      put(:poppy, 28),
    ]
  }
}

// The first cloth comes as an apprentice left it, with a blunder to mend. The others start bare.
pub fn opening_side(cloth: Cloth, side: Side) -> List<Laid> {
  if cloth.name != Stock.tray.name { return [] }
  known = known_side(:tray, side)
  match side {
    :bottom => known[..4] + [flip(:elephant, 24)]
    :right => [put(:elephant, 1)] + known[2..]
    :top | :left => known
  }
}

fn put(block: Block, at: Int) -> Laid { Laid { block, at } }

fn flip(block: Block, at: Int) -> Laid { Laid { block, at, is_flipped: true } }
