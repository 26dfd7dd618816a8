// The carved blocks, and what the rules need to know about each. Lengths are in whole units. A
// depth is a distance in from the hem.

// Every block is this deep, so a corner's diagonal runs over this much of each side.
pub const band_depth = 4

// The vine enters and leaves a block at one of three depths.
pub type Lane = Int where 1 <= it <= 3
pub type BlockLength = Int where 2 <= it <= 8
pub type Offset = Int where 0 <= it <= 8

pub type Figure =
  // Elephants are protected. The diagonal cuts them unless there's at least `tail_room` between the
  // block and the corner behind it, and `head_room` between it and the corner ahead.
  | elephants(count: Offset, tail_room: Offset, head_room: Offset)
  // A flower's heart is on the vine, `along` the block. The diagonal touches its petals if it
  // passes within `reach` of the heart, measured along the side.
  | flower(along: Offset, depth: Lane, reach: Offset)
  | leaves

// The vine keeps to its `entry` lane as far as `bend`, and then moves toward its `exit` lane by
// half a unit for each unit along.
pub table Block | label: Str | length: BlockLength | entry: Lane | exit: Lane | bend: Offset
    | figure: Figure {
  elephant  | "Elephant"        | 5 | 1 | 1 | 0 | :elephants(1, 3, 3)
  trumpeter | "Trumpeter"       | 6 | 1 | 2 | 4 | :elephants(1, 3, 3)
  calf      | "Calf"            | 4 | 3 | 3 | 0 | :elephants(1, 2, 2)
  mother    | "Mother and calf" | 8 | 1 | 1 | 0 | :elephants(2, 2, 3)
  marigold  | "Marigold"        | 4 | 2 | 2 | 0 | :flower(2, 2, 2)
  sunflower | "Sunflower"       | 5 | 2 | 1 | 3 | :flower(2, 2, 2)
  jasmine   | "Jasmine"         | 3 | 1 | 2 | 1 | :flower(1, 1, 1)
  poppy     | "Poppy"           | 2 | 1 | 1 | 0 | :flower(1, 1, 1)
  lotus     | "Lotus"           | 5 | 3 | 2 | 3 | :flower(3, 3, 1)
  tendril   | "Tendril"         | 2 | 2 | 1 | 0 | :leaves
  curl      | "Curl"            | 2 | 2 | 3 | 0 | :leaves
  sprig     | "Sprig"           | 3 | 2 | 2 | 0 | :leaves
  creeper   | "Creeper"         | 4 | 1 | 3 | 0 | :leaves
}

// The vine's depth in half units, at a whole number of units along the block.
pub fn Block.vine_halves(self, along: Offset) -> Int {
  climbed = max(along - @bend, 0)
  if @entry <= @exit {
    min(2 * @entry + climbed, 2 * @exit)
  } else {
    max(2 * @entry - climbed, 2 * @exit)
  }
}

// Each carving has room for its bend, so its vine really ends in the lanes that the table gives.
claim every block: Block {
  block.vine_halves(0) == 2 * block.entry and block.vine_halves(block.length) == 2 * block.exit
}

// Every flower grows on the vine.
claim every block: Block {
  if block.figure is :flower(along, depth, _) { block.vine_halves(along) == 2 * depth }
}

pub fn Block.is_flower(self) -> Bool { @figure is :flower(_, _, _) }

pub fn Block.elephant_count(self) -> Int {
  if @figure is :elephants(count, _, _) { count } else { 0 }
}

expect [0, 4, 5, 6].map(along => Block.trumpeter.vine_halves(along)) == [2, 2, 3, 4]
expect [0, 1, 2].map(along => Block.tendril.vine_halves(along)) == [4, 3, 2]
