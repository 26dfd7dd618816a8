// A whole border: four sides, and the four corners between them.
import ./blocks { Block }
import ./cloths { Cloth, Side, Stock, known_side }
import ./corners { Join }
import ./rows { Laid, Row }
import ./sides { Fit }

pub type Border { pub readonly cloth: Cloth, rows: [Row; 4] }
  claim every side: Side { @rows[Int(side)].length == @cloth.length(side) }
  // It only has blocks that are set out for its cloth.
  claim every row in @rows {
    every laid in row.laid { @cloth.offers(laid.block) }
  }

pub fn Border.new(cloth: Cloth) -> Border {
  Border { cloth, rows: [Row(cloth.width), Row(cloth.height), Row(cloth.width), Row(cloth.height)] }
}

// A border with the blocks that `laid_on` gives for each side. A side is left bare if they don't
// fit, or the cloth doesn't offer one of them.
pub fn Border.of(cloth: Cloth, laid_on: fn(Side) -> List<Laid>) -> Border {
  Border {
    cloth,
    rows: [
      row_or_bare(cloth, :bottom, laid_on(:bottom)),
      row_or_bare(cloth, :right, laid_on(:right)),
      row_or_bare(cloth, :top, laid_on(:top)),
      row_or_bare(cloth, :left, laid_on(:left)),
    ],
  }
}

fn row_or_bare(cloth: Cloth, side: Side, take laid: List<Laid>) -> Row {
  claim result.length == cloth.length(side)
  claim if can_hold(cloth, side, laid) { result.laid == laid } else { result.laid.is_empty() }

  length = cloth.length(side)
  if not laid.all(it => cloth.offers(it.block)) { return Row(length) }
  Row.checked(length, laid) else Row(length)
}

pub spec fn can_hold(cloth: Cloth, side: Side, laid: [Laid]) -> Bool {
  rows.fit_in_order(laid, cloth.length(side)) and every it in laid { cloth.offers(it.block) }
}

// A working border for a cloth in stock. prints.stet claims that each one closes, with three stars.
pub fn known_border(stock: Stock) -> Border {
  Border.of(stock.cloth(), side => known_side(stock, side))
}

pub fn Border.row(self, side: Side) -> read Row { @rows[Int(side)] }

// The same blocks on another cloth. A side is left bare if that cloth can't hold them.
pub fn Border.on(self, cloth: Cloth) -> Border { Border.of(cloth, side => @row(side).laid) }

// The blocks that are laid on it and aren't among these, in the tray's order.
pub fn Border.blocks_other_than(self, blocks: Set<Block>) -> List<Block> {
  claim every block: Block {
    result.has(block) == (@uses(block) and not blocks.has(block))
  }

  Block.all.filter(block => @uses(block) and not blocks.has(block))
}

pub fn Border.uses(self, block: Block) -> Bool {
  Side.all.any(side => @row(side).laid.any(it => it.block == block))
}

// Every block lies just the same on both, whichever cloths they're on.
pub spec fn Border.lies_as(self, other: Border) -> Bool {
  every side: Side { @row(side) == other.row(side) }
}

pub fn Border.set_row(edit self, side: Side, take row: Row) {
  require row.length == @cloth.length(side)
  require row.laid.all(it => @cloth.offers(it.block))

  @rows[Int(side)] = row
}

pub fn Border.fit(self, side: Side) -> Fit { sides.fit(@row(side), @cloth.gaps) }

// The join at the corner where this side starts.
pub fn Border.join(self, side: Side) -> Join {
  // It's made with the far end of whichever side ends at that point of the cloth.
  spec corner = @cloth.point(side, 0, 0, 1)
  claim any other: Side {
    @cloth.point(other, @cloth.length(other), 0, 1) == corner
      and result == corners.join(@row(side).laid, @row(other).mirrored())
  }

  corners.join(@row(side).laid, @row(side.previous()).mirrored())
}

pub fn Border.closes(self) -> Bool {
  claim result == (every side: Side {
    sides.adds_up(@row(side), @cloth.gaps) and sides.carries_vine(@row(side)) and @join(side).passes
  })

  Side.all.all(side => @fit(side) == :exact and @join(side).passes)
}

// Each elephant has room at both of its ends, whichever corner it's nearer to.
pub spec fn has_whole_elephants(row: Row) -> Bool {
  every laid in row.laid { clears_both_corners(laid, row.length) }
}

pub spec fn clears_both_corners(laid: Laid, side_length: Int) -> Bool {
  :elephants(_, tail_room, head_room) = laid.block.figure else return true
  beyond = side_length - laid.at - laid.block.length
  (behind, ahead) = if laid.is_flipped { (beyond, laid.at) } else { (laid.at, beyond) }
  behind >= tail_room and ahead >= head_room
}

pub proof fn closed_borders_have_whole_elephants(border: Border, side: Side) {
  require border.closes()
  claim has_whole_elephants(border.row(side))

  prove border.join(side).passes and border.join(side.next()).passes
}
