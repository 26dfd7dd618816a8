// A border that's being worked on, and the moves that a player can make on it.
import ./blocks { Block }
import ./borders { Border }
import ./cloths { Side }
import ./rows { Laid, Row }

// `side` is the one being worked on, and `chosen` is the index of one of its blocks.
pub type Bench {
  pub readonly border: Border,
  pub readonly side: Side = :bottom,
  pub readonly chosen: Size? = none,
}
  claim if @chosen is some(index) { index < @border.row(@side).laid.size }

pub data NoRoom { block: Block, side: Side, bare: Int }

pub fn Bench.new(take border: Border) -> Bench { Bench { border } }

pub fn Bench.row(self) -> read Row { @border.row(@side) }

pub fn Bench.chosen_block(self) -> Laid? { @row().laid[try @chosen] }

pub fn Bench.turned_to(self, side: Side) -> Bench { Bench { border: @border, side } }

// Turns to a side, and chooses whichever block covers that unit of it.
pub fn Bench.choose_at(take self, side: Side, unit: Int) -> Bench {
  chosen = @border.row(side).laid.find_where(laid => laid.at <= unit < laid.end())
  Bench { border: @border, side, chosen }
}

// Goes back to the side's first block after its last.
pub fn Bench.choose_next(self) -> Bench {
  count = @row().laid.size
  if count == 0 { return self }
  Bench { ..self, chosen: if @chosen is some(index) { (index + 1) % count } else { 0 } }
}

fn Bench.with_row(self, take row: Row, chosen: Size? = none) -> Bench {
  require if chosen is some(index) { index < row.laid.size }

  var border = @border
  border.set_row(@side, row)
  Bench { border, side: @side, chosen }
}

pub fn Bench.lay(self, wanted: Laid) -> Bench {
  var row = copy @row()
  index = row.lay(wanted) else fail NoRoom { block: wanted.block, side: @side, bare: row.bare() }
  @with_row(row, chosen: index)
}

// Lays a block in the first bare stretch that can hold it, or else squeezes it into the longest.
pub fn Bench.add(self, block: Block) -> Bench {
  best = @row().stretches().min_by(stretch => max(block.length - stretch.length, 0))
  @lay(Laid { block, at: best?.at else panic("there's a stretch after the last block") })
}

// Lays a block exactly where it's wanted, having lifted any that were there.
pub fn Bench.lay_over(self, wanted: Laid) -> Bench {
  require 0 <= wanted.at and wanted.end() <= @row().length

  var cleared = self
  for unit in wanted.at..wanted.end() { cleared = cleared.choose_at(@side, unit).lift() }
  cleared.lay(wanted) catch _ { panic("its place has been cleared") }
}

pub fn Bench.lift(self) -> Bench {
  var row = copy @row()
  _ = row.lift(@chosen else return self)
  @with_row(row)
}

pub fn Bench.flip(self) -> Bench {
  var row = copy @row()
  row.flip(@chosen else return self)
  @with_row(row, chosen: @chosen)
}

// Moves the chosen block by a unit, pushing any in its way. If those are packed against the corner,
// it changes places with the nearest.
pub fn Bench.slide(self, is_forward: Bool) -> Bench {
  index = @chosen else return self
  laid = @row().laid[index]
  step = if is_forward { 1 } else { -1 }
  moved = @lift().lay(Laid { ..laid, at: laid.at + step }) catch _ {
    panic("it has just been lifted")
  }

  neighbor = index + step
  if moved != self or not (0 <= neighbor < @row().laid.size) { return moved }

  var row = copy @row()
  row.swap_with_next(min(index, neighbor))
  @with_row(row, chosen: neighbor)
}

// Makes the opposite side the same as this one.
pub fn Bench.repeat_opposite(self) -> Bench {
  @turned_to(@side.opposite()).with_row(copy @row()).turned_to(@side)
}

pub fn Bench.clear_side(self) -> Bench { @with_row(Row(@row().length)) }
