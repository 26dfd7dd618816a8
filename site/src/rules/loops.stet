// What all the rules are for: once it's stamped and masked, the vine is one unbroken loop. Nothing
// here runs. A point is `along` its side in thirds of a unit, since that's where a vine can cross a
// diagonal, and its `depth` is in sixths.
import ./cloths { Side }
import ./corners
import ./prints { Impression, Print }
import ./rows { Laid, Row }
import ./sides { Bridge, bridge_after }

part proofs/loops

// Whether a finished print shows the vine at this point.
spec fn shows_vine(print: Print, side: Side, along: Int, depth: Int) -> Bool {
  is_between_masks(print.border.cloth.length(side), along, depth)
    and any it in print.impressions() {
      it.side == side
        and (is_on_block(it.laid, along, depth) or is_on_bridge(it.bridge, along, depth))
    }
}

spec fn is_between_masks(length: Int, along: Int, depth: Int) -> Bool {
  depth <= 2 * along and depth <= 2 * (3 * length - along)
}

spec fn is_on_block(laid: Laid, along: Int, depth: Int) -> Bool {
  3 * laid.at <= along <= 3 * (laid.at + laid.block.length) and depth == laid.vine_sixths(along)
}

spec fn is_on_bridge(bridge: Bridge?, along: Int, depth: Int) -> Bool {
  bridge is some(it)
    and 3 * it.at <= along <= 3 * (it.at + sides.gap_length)
    and depth == 6 * it.lane
}

// `start`, `end` and `course` only have to name a loop. If one were wrong, the proof would fail.
pub proof fn the_printed_vine_is_one_loop(print: Print, side: Side) {
  spec row = print.border.row(side)
  spec next_row = print.border.row(side.next())

  // A side shows one point of vine at each step from a start to an end, and no others.
  claim start(row) < end(row)
  claim every along: Int {
    every depth: Int {
      shows_vine(print, side, along, depth)
        == (start(row) <= along <= end(row) and depth == course(row, along))
    }
  }

  // It never jumps from one step to the next.
  claim every along in start(row)..end(row) {
    -1 <= course(row, along + 1) - course(row, along) <= 1
  }

  // It ends at the very point of the cloth where the next side's starts.
  claim print.border.cloth.point(side, 2 * end(row), course(row, end(row)), 6)
    == print.border.cloth.point(
      side.next(),
      2 * start(next_row),
      course(next_row, start(next_row)),
      6,
    )

  closed_sides_are_strands(print, side)
  closed_sides_are_strands(print, side.next())
  strands_span_the_diagonals(row)
  strands_span_the_diagonals(next_row)
  prove every along in start(row)..end(row) {
    -1 <= course(row, along + 1) - course(row, along) <= 1
  } by {
    steps_are_small(row, along)
  }

  prove every along: Int {
    every depth: Int {
      shows_vine(print, side, along, depth)
        == (start(row) <= along <= end(row) and depth == course(row, along))
    }
  } by {
    impressions_ink_the_row(print, side, along, depth)
    masks_leave_one_strand(row, along, depth)
  }
}
