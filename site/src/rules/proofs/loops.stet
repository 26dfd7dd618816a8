// Why the vine is one loop. Along a closed side it has no jumps, and it's never as steep as a
// diagonal, so each mask cuts it just once. A corner that passes has both cuts at one point.
part of loops

// Where a side's vine crosses the diagonal at each of its corners.
spec fn start(row: Row) -> Int {
  range_list(3, 10).first_where(thirds => course(row, thirds) == 2 * thirds) else 0
}

spec fn end(row: Row) -> Int {
  corner = 3 * row.length
  corner
    - (range_list(3, 10).first_where(thirds => course(row, corner - thirds) == 2 * thirds) else 0)
}

// The last block that has begun by this point, or else the first.
spec fn latest(row: Row, along: Int) -> Int {
  row.laid.find_last_where(laid => 3 * laid.at <= along) else 0
}

// The vine's depth anywhere along a side.
spec fn course(row: Row, along: Int) -> Int {
  if row.laid.is_empty() { 0 } else { row.laid[latest(row, along)].vine_sixths(along) }
}

spec fn is_inked(row: Row, along: Int, depth: Int) -> Bool {
  any i, laid in row.laid {
    is_on_block(laid, along, depth) or is_on_bridge(bridge_after(row, i), along, depth)
  }
}

spec fn is_on_a_block(row: Row, along: Int, depth: Int) -> Bool {
  any laid in row.laid { is_on_block(laid, along, depth) }
}

spec fn is_linked(row: Row) -> Bool {
  every i in 1..row.laid.size {
    row.laid[i].at <= row.laid[i - 1].at + row.laid[i - 1].block.length + 1
      and row.laid[i - 1].exit() == row.laid[i].entry()
  }
}

spec fn is_strand(row: Row) -> Bool {
  is_linked(row)
    and row.length > 6
    and is_on_a_block(row, start(row), 2 * start(row))
    and is_on_a_block(row, end(row), 2 * (3 * row.length - end(row)))
}

proof fn carved_vines_are_gentle(laid: Laid, along: Int) {
  claim 6 <= laid.vine_sixths(along) <= 18
  claim -1 <= laid.vine_sixths(along + 1) - laid.vine_sixths(along) <= 1
  claim if along <= 3 * laid.at { laid.vine_sixths(along) == 6 * laid.entry() }
  claim if along >= 3 * (laid.at + laid.block.length) { laid.vine_sixths(along) == 6 * laid.exit() }
}

proof fn the_course_follows(row: Row, index: Size, along: Int) {
  require is_linked(row) and index < row.laid.size
  require index == 0 or 3 * row.laid[index].at <= along
  require if index + 1 < row.laid.size { along <= 3 * row.laid[index + 1].at }
  claim course(row, along) == row.laid[index].vine_sixths(along)

  prove index <= latest(row, along) <= index + 1
}

proof fn steps_are_small(row: Row, along: Int) {
  require is_linked(row) and not row.laid.is_empty() and 0 <= along < 3 * row.length
  claim -1 <= course(row, along + 1) - course(row, along) <= 1

  the_course_follows(row, latest(row, along), along + 1)
  carved_vines_are_gentle(row.laid[latest(row, along)], along)
}

proof fn the_course_is_gentle(row: Row, from: Int, to: Int) {
  require is_linked(row) and not row.laid.is_empty() and 0 <= from <= to <= 3 * row.length
  claim from - to <= course(row, to) - course(row, from) <= to - from

  if from < to {
    the_course_is_gentle(row, from, to - 1)
    steps_are_small(row, to - 1)
  }
}

proof fn ink_is_on_the_course(row: Row, along: Int, depth: Int) {
  require is_linked(row)
  require is_on_a_block(row, along, depth) or is_inked(row, along, depth)
  claim depth == course(row, along) and 6 <= depth <= 18 and 0 <= along <= 3 * row.length

  prove every i, laid in row.laid {
    if is_on_block(laid, along, depth) or is_on_bridge(bridge_after(row, i), along, depth) {
      depth == course(row, along) and 6 <= depth <= 18 and 0 <= along <= 3 * row.length
    }
  } by {
    the_course_follows(row, i, along)
    carved_vines_are_gentle(laid, along)
  }
}

proof fn strands_span_the_diagonals(row: Row) {
  require is_strand(row)
  claim 0 <= start(row) < end(row) <= 3 * row.length
  claim course(row, start(row)) == 2 * start(row)
  claim course(row, end(row)) == 2 * (3 * row.length - end(row))

  ink_is_on_the_course(row, start(row), 2 * start(row))
}

proof fn the_course_is_inked(row: Row, along: Int) {
  require is_strand(row) and start(row) <= along <= end(row)
  claim is_inked(row, along, course(row, along))

  index = latest(row, along)
  laid = row.laid[index]
  carved_vines_are_gentle(laid, along)
  if along <= 3 * (laid.at + laid.block.length) {
    // The point is either on the latest block,
    prove is_on_block(laid, along, course(row, along))
  } else {
    prove every i in 0..index { row.laid[i].at + row.laid[i].block.length <= laid.at }

    // or on the bridge that follows it.
    prove is_on_bridge(bridge_after(row, index), along, course(row, along))
  }
}

proof fn masks_leave_one_strand(row: Row, along: Int, depth: Int) {
  require is_strand(row)
  claim (is_between_masks(row.length, along, depth) and is_inked(row, along, depth))
    == (start(row) <= along <= end(row) and depth == course(row, along))

  strands_span_the_diagonals(row)
  if is_inked(row, along, depth) { ink_is_on_the_course(row, along, depth) }
  if start(row) <= along <= end(row) { the_course_is_inked(row, along) }
  if 0 <= along <= 3 * row.length {
    the_course_is_gentle(row, min(along, start(row)), max(along, start(row)))
    the_course_is_gentle(row, min(along, end(row)), max(along, end(row)))
  }
}

proof fn crossings_are_on_blocks(row: Row) {
  claim if corners.vine_crossing(row.laid) is some(thirds) {
    is_on_a_block(row, thirds, 2 * thirds)
  }

  claim if corners.vine_crossing(row.mirrored()) is some(thirds) {
    is_on_a_block(row, 3 * row.length - thirds, 2 * thirds)
  }

  if corners.vine_crossing(row.mirrored()) is some(thirds) {
    prove every i, seen in row.mirrored() {
      if corners.touches_diagonal(seen, thirds) {
        is_on_block(row.laid[row.laid.size - 1 - i], 3 * row.length - thirds, 2 * thirds)
      }
    }
  }
}

proof fn each_mask_cuts_once(row: Row, thirds: Int) {
  require is_linked(row) and 6 < row.length < 100

  spec far = 3 * row.length - thirds
  claim if is_on_a_block(row, thirds, 2 * thirds) { start(row) == thirds }
  claim if is_on_a_block(row, far, 2 * thirds) { end(row) == far }

  if is_on_a_block(row, thirds, 2 * thirds) {
    ink_is_on_the_course(row, thirds, 2 * thirds)
    prove range_list(3, 10)[thirds - 3] == thirds
    the_course_is_gentle(row, min(thirds, start(row)), max(thirds, start(row)))
  }

  if is_on_a_block(row, far, 2 * thirds) {
    ink_is_on_the_course(row, far, 2 * thirds)
    prove range_list(3, 10)[thirds - 3] == thirds
    the_course_is_gentle(row, min(far, end(row)), max(far, end(row)))
  }
}

proof fn exact_sides_are_linked(row: Row, gaps: Size) {
  claim if sides.adds_up(row, gaps) and sides.carries_vine(row) { is_linked(row) }
}

proof fn closed_sides_are_strands(print: Print, side: Side) {
  spec row = print.border.row(side)
  claim is_strand(row)
  claim end(row) + start(print.border.row(side.next())) == 3 * row.length

  exact_sides_are_linked(row, print.border.cloth.gaps)
  prove print.border.join(side).passes and print.border.join(side.next()).passes
  prove side.next().previous() == side
  next_row = print.border.row(side.next())
  exact_sides_are_linked(next_row, print.border.cloth.gaps)
  crossings_are_on_blocks(row)
  crossings_are_on_blocks(next_row)
  each_mask_cuts_once(row, corners.vine_crossing(row.laid) else 0)
  each_mask_cuts_once(row, corners.vine_crossing(row.mirrored()) else 0)
  each_mask_cuts_once(next_row, corners.vine_crossing(next_row.laid) else 0)
}

proof fn impressions_ink_the_row(print: Print, side: Side, along: Int, depth: Int) {
  spec row = print.border.row(side)
  claim shows_vine(print, side, along, depth)
    == (is_between_masks(row.length, along, depth) and is_inked(row, along, depth))

  prove every it in print.impressions() {
    if it.side == side { print.impressions_on(side).has(it) }
  }

  prove every it in print.impressions_on(side) { print.impressions().has(it) }
}
