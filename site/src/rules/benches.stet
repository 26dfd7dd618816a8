// A border that's being worked on, and the moves that a player can make on it.
import ./blocks { Block }
import ./borders { Border }
import ./cloths { Cloth, Side }
import ./rows { Laid, Row, is_same_carving }

// `side` is the one being worked on, and `chosen` is the index of one of its blocks.
pub type Bench {
  pub readonly border: Border,
  pub readonly side: Side = :bottom,
  pub readonly chosen: Size? = none,
}
  claim if @chosen is some(index) { index < @border.row(@side).laid.size }

pub data NoRoom { block: Block, side: Side, bare: Int }

pub fn Bench.new(take border: Border) -> Bench { Bench { border } }

pub fn Bench.row(self) -> read Row { @border.row(@side) }

pub fn Bench.chosen_block(self) -> Laid? { @row().laid[try @chosen] }

pub fn Bench.turned_to(self, side: Side) -> Bench { Bench { border: @border, side } }

// The same work on a cloth whose blocks have been changed. This is none if it can't hold that work.
pub fn Bench.on(self, cloth: Cloth) -> Bench? {
  claim if result is some(moved) {
    moved.border.cloth == cloth and moved.border.lies_as(@border)
  }

  border = @border.on(cloth)
  if Side.all.any(side => border.row(side) != @border.row(side)) { return none }
  Bench { ..self, border }
}

// Turns to a side, and chooses whichever block covers that unit of it.
pub fn Bench.choose_at(take self, side: Side, unit: Int) -> Bench {
  claim result.border == old @border and result.side == side
  claim every i, laid in result.row().laid {
    (result.chosen == i) == (laid.at <= unit < laid.end())
  }

  chosen = @border.row(side).laid.find_where(laid => laid.at <= unit < laid.end())
  Bench { border: @border, side, chosen }
}

// Goes back to the side's first block after its last.
pub fn Bench.choose_next(self) -> Bench {
  claim result.border == @border and result.side == @side

  // It skips no block, so the keyboard can reach them all.
  spec next = if @chosen is some(index) and index + 1 < @row().laid.size { index + 1 } else { 0 }
  claim if not @row().laid.is_empty() { result.chosen == next }

  count = @row().laid.size
  if count == 0 { return self }
  Bench { ..self, chosen: if @chosen is some(index) { (index + 1) % count } else { 0 } }
}

// The cloth and the side being worked on are the same, and so are the three other rows.
spec fn Bench.differs_only_on(self, changed: Side, before: Bench) -> Bool {
  @border.cloth == before.border.cloth and @side == before.side and every side: Side {
    side == changed or @border.row(side) == before.border.row(side)
  }
}

// Apart from the chosen block, the side has just these blocks, in order and facing the same way.
spec fn Bench.has_others(self, others: [Laid]) -> Bool {
  @chosen is some(index) and @row().laid.size == others.size + 1 and every i, it in others {
    is_same_carving(@row().laid[if i < index { i } else { i + 1 }], it)
  }
}

fn Bench.with_row(self, take row: Row, chosen: Size? = none) -> Bench {
  require if chosen is some(index) { index < row.laid.size }
  claim result.differs_only_on(@side, self) and result.row() == old row and result.chosen == chosen

  var border = @border
  border.set_row(@side, row)
  Bench { border, side: @side, chosen }
}

pub fn Bench.lay(self, wanted: Laid) -> Bench {
  claim fails == (wanted.block.length > @row().bare())
  claim if succeeds {
    result.differs_only_on(@side, self) and result.has_others(@row().laid)
  }

  claim if succeeds {
    result.chosen_block() is some(laid) and is_same_carving(laid, wanted)
  }

  claim if succeeds and @row().has_place_for(wanted) {
    result.chosen_block() == wanted and every it in @row().laid { result.row().laid.has(it) }
  }

  var row = copy @row()
  index = row.lay(wanted) else fail NoRoom { block: wanted.block, side: @side, bare: row.bare() }
  @with_row(row, chosen: index)
}

// Lays a block in the first bare stretch that can hold it, or else squeezes it into the longest.
pub fn Bench.add(self, block: Block) -> Bench {
  claim fails == (block.length > @row().bare())
  claim if succeeds {
    result.differs_only_on(@side, self) and result.has_others(@row().laid)
  }

  claim if succeeds { result.chosen_block()?.block == block }

  best = @row().stretches().min_by(stretch => max(block.length - stretch.length, 0))
  @lay(Laid { block, at: best?.at else panic("there's a stretch after the last block") })
}

// Lays a block exactly where it's wanted, having lifted any that were there.
pub fn Bench.lay_over(self, wanted: Laid) -> Bench {
  require 0 <= wanted.at and wanted.end() <= @row().length
  claim result.differs_only_on(@side, self)
  claim result.chosen_block() == wanted
  claim every it in @row().laid {
    if is_clear_of(it, wanted) { result.row().laid.has(it) }
  }

  var cleared = self
  for unit in wanted.at..wanted.end() {
    invariant cleared.differs_only_on(@side, self)
    invariant every it in cleared.row().laid {
      unit == wanted.at or it.end() <= wanted.at or unit <= it.at
    }

    invariant every it in @row().laid {
      if is_clear_of(it, wanted) { cleared.row().laid.has(it) }
    }

    cleared = cleared.choose_at(@side, unit).lift()
  }

  cleared.lay(wanted) catch _ { panic("its place has been cleared") }
}

pub spec fn is_clear_of(one: Laid, other: Laid) -> Bool {
  one.at + one.block.length <= other.at or other.at + other.block.length <= one.at
}

pub fn Bench.lift(self) -> Bench {
  claim result.differs_only_on(@side, self) and result.chosen is none
  claim if @chosen is some(index) {
    result.row().laid == @row().laid[..index] + @row().laid[index + 1..]
  } else {
    result == self
  }

  var row = copy @row()
  _ = row.lift(@chosen else return self)
  @with_row(row)
}

pub fn Bench.flip(self) -> Bench {
  claim result.differs_only_on(@side, self) and result.chosen == @chosen
  claim result.row().laid.size == @row().laid.size
  claim every i, it in @row().laid {
    result.row().laid[i] == Laid { ..it, is_flipped: it.is_flipped != (@chosen == i) }
  }

  var row = copy @row()
  row.flip(@chosen else return self)
  @with_row(row, chosen: @chosen)
}

// Moves the chosen block by a unit, pushing any in its way. If those are packed against the corner,
// it changes places with the nearest.
pub fn Bench.slide(self, is_forward: Bool) -> Bench {
  claim result.differs_only_on(@side, self)
  claim if @chosen is some(index) {
    result.has_others(@row().laid[..index] + @row().laid[index + 1..])
      and result.chosen_block() is some(slid)
      and is_same_carving(slid, @row().laid[index])
  } else {
    result == self
  }

  index = @chosen else return self
  laid = @row().laid[index]
  step = if is_forward { 1 } else { -1 }
  moved = @lift().lay(Laid { ..laid, at: laid.at + step }) catch _ {
    panic("it has just been lifted")
  }

  neighbor = index + step
  if moved != self or not (0 <= neighbor < @row().laid.size) { return moved }

  var row = copy @row()
  row.swap_with_next(min(index, neighbor))
  @with_row(row, chosen: neighbor)
}

// Makes the opposite side the same as this one.
pub fn Bench.repeat_opposite(self) -> Bench {
  claim result.differs_only_on(@side.opposite(), self)
  claim result.border.row(@side.opposite()) == @row()

  @turned_to(@side.opposite()).with_row(copy @row()).turned_to(@side)
}

pub fn Bench.clear_side(self) -> Bench {
  claim result.differs_only_on(@side, self) and result.row().laid.is_empty()

  @with_row(Row(@row().length))
}
