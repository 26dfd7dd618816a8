// What happens to a block that's carried over the cloth.
import ./benches { Bench }
import ./blocks { Block, band_depth }
import ./layout { Spot }
import ./rows { Laid }

// A block still lands on a side when it's dropped this many units inside or outside it.
const slack = 2.0

// A block that's held `reach` units from its start. `rest` is the bench without it.
pub data Grip { block: Block, is_flipped: Bool = false, reach: F64, rest: Bench }

pub fn from_tray(take bench: Bench, block: Block) -> Grip {
  Grip { block, reach: F64(block.length) / 2.0, rest: bench }
}

pub fn from_cloth(bench: Bench, spot: Spot) -> Grip? {
  Laid { block, at, is_flipped } = try bench.chosen_block()
  Grip { block, is_flipped, reach: spot.along - F64(at), rest: bench.lift() }
}

// The bench once someone has pressed on this spot. A press in the middle of the cloth chooses
// nothing.
pub fn pressed(bench: Bench, spot: Spot) -> Bench {
  claim result.border == bench.border

  if spot.depth > F64(band_depth) { return bench.turned_to(bench.side) }
  bench.choose_at(spot.side, whole(spot.along.floor()))
}

// The bench once the block is let go. Away from the border, it goes back to the tray.
pub fn Grip.dropped(self, spot: Spot) -> Bench {
  if not (-slack <= spot.depth <= F64(band_depth) + slack) { return @rest }
  at = whole((spot.along - @reach).round())
  @rest.turned_to(spot.side).lay(Laid { block: @block, at, is_flipped: @is_flipped })
}

fn whole(units: F64) -> Int { units.to_int_clamped(-999, 999) }
