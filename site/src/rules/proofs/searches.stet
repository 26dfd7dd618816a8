// Why the search overlooks no border. Each side of one that closes with four rosettes is a run,
// which its survey has matched or bettered, and the best ring has tried those four flowers.
part of searches

import ../corners

spec fn are_flowers(it: Flowers) -> Bool {
  it.0.is_flower() and it.1.is_flower() and it.2.is_flower() and it.3.is_flower()
}

// The ring is worth as much as the four runs between these flowers.
spec fn is_worth_the_runs(
  best: Ring?,
  bottom: Survey,
  right: Survey,
  top: Survey,
  left: Survey,
  it: Flowers,
) -> Bool {
  if bottom.run(it.0, it.1) is some(first)
      and right.run(it.1, it.2) is some(second)
      and top.run(it.2, it.3) is some(third)
      and left.run(it.3, it.0) is some(fourth) {
    best is some(ring) and ring.worth >= first.worth + second.worth + third.worth + fourth.worth
  }
}

spec fn suits(aim: Aim, border: Border, side: Side, is_clockwise: Bool) -> Bool {
  aim.length == border.cloth.length(side)
    and aim.is_clockwise == is_clockwise
    and has_supplies(border.cloth, aim.gaps, aim.blocks)
}

spec fn first_block(border: Border, side: Side) -> Block {
  border.row(side).laid.first()?.block else :poppy
}

proof fn blocks_are_few(row: Row) {
  claim row.laid.size <= row.length

  prove every i in 0..row.laid.size { i <= row.laid[i].at }
}

// The side starts and ends with half a flower, and the next side starts with the other half.
spec fn has_halves(row: Row, last: Block) -> Bool {
  row.laid.size > 0
    and corners.is_halved(row.laid[0])
    and row.laid[row.laid.size - 1].block == last
    and surveys.ends_halved(
      row.laid[row.laid.size - 1],
      row.length - row.laid[row.laid.size - 1].end(),
    )
}

proof fn rosettes_are_of_end_blocks(border: Border, side: Side) {
  require prints.has_rosettes(border)

  spec one = border.row(side)
  spec other = border.row(side.previous())
  claim one.laid.size > 0 and corners.is_halved(one.laid[0]) and other.laid.size > 0

  spec last = other.laid[other.laid.size - 1]
  claim last.block == one.laid[0].block and surveys.ends_halved(last, other.length - last.end())

  prints.each_corner_has_a_rosette(border, side)
  prove every i, it in one.laid {
    if corners.is_halved(it) { i == 0 }
  }

  prove every i, it in other.mirrored() {
    if corners.is_halved(it) { i == 0 }
  }
}

proof fn rows_are_endings(aim: Aim, row: Row, last: Block, from: Size, gaps: Int) {
  require aim.length == row.length and from < row.laid.size and has_halves(row, last)
  require every it in row.laid {
    aim.blocks.has(it.block) and borders.clears_both_corners(it, row.length)
  }

  require every i in 1..row.laid.size {
    row.laid[i].at <= row.laid[i - 1].end() + 1 and row.laid[i - 1].exit() == row.laid[i].entry()
  }

  require row.length - row.laid[from].at - rows.total_length(row.laid[from..]) <= gaps <= aim.gaps
  claim aim.is_ending(row.laid[from..], last, gaps)
  claim row.laid[from].at + rows.total_length(row.laid[from..]) <= row.length

  if from + 1 < row.laid.size {
    gap = row.laid[from + 1].at - row.laid[from].end()
    rows_are_endings(aim, row, last, from + 1, gaps - gap)
  }
}

proof fn sides_are_runs(aim: Aim, border: Border, side: Side) {
  require is_fine(border) and suits(aim, border, side, aim.is_clockwise)
  claim aim.is_run(
    border.row(side).laid,
    first_block(border, side),
    first_block(border, side.next()),
  )
  claim first_block(border, side).is_flower()

  row = border.row(side)
  prove side.next().previous() == side
  rosettes_are_of_end_blocks(border, side)
  rosettes_are_of_end_blocks(border, side.next())
  borders.closed_borders_have_whole_elephants(border, side)
  prove border.fit(side) == :exact
  prove row.laid[0..] == row.laid
  rows_are_endings(aim, row, first_block(border, side.next()), 0, aim.gaps - row.laid[0].at)
}

proof fn worth_adds_up(aim: Aim, laid: [Laid]) {
  claim aim.total(laid)
    == elephant_worth * laid
        .filter(it => it.is_flipped == aim.is_clockwise)
        .sum(it => it.block.elephant_count())
      + shared(laid, aim.laid)
}

proof fn surveys_match_sides(survey: Survey, border: Border, side: Side, is_clockwise: Bool) {
  require is_fine(border) and suits(survey.aim, border, side, is_clockwise)
  claim first_block(border, side).is_flower()
  claim survey.run(first_block(border, side), first_block(border, side.next())) is some(run)
    and run.worth
      >= elephant_worth * prints.elephants_along(border.row(side), is_clockwise)
        + shared(border.row(side).laid, survey.aim.laid)

  sides_are_runs(survey.aim, border, side)
  worth_adds_up(survey.aim, border.row(side).laid)
}

proof fn no_border_beats_the_ring(
  best: Ring?,
  bottom: Survey,
  right: Survey,
  top: Survey,
  left: Survey,
  rival: Border,
  is_clockwise: Bool,
) {
  require every it: Flowers {
    if are_flowers(it) { is_worth_the_runs(best, bottom, right, top, left, it) }
  }

  require is_fine(rival)
  require suits(bottom.aim, rival, :bottom, is_clockwise)
    and suits(right.aim, rival, :right, is_clockwise)
  require suits(top.aim, rival, :top, is_clockwise) and suits(left.aim, rival, :left, is_clockwise)
  claim best is some(ring)
    and ring.worth
      >= elephant_worth * prints.elephants_facing(rival, is_clockwise)
        + shared(rival.row(:bottom).laid, bottom.aim.laid)
        + shared(rival.row(:right).laid, right.aim.laid)
        + shared(rival.row(:top).laid, top.aim.laid)
        + shared(rival.row(:left).laid, left.aim.laid)

  surveys_match_sides(bottom, rival, :bottom, is_clockwise)
  surveys_match_sides(right, rival, :right, is_clockwise)
  surveys_match_sides(top, rival, :top, is_clockwise)
  surveys_match_sides(left, rival, :left, is_clockwise)
  flowers = (
    first_block(rival, :bottom),
    first_block(rival, :right),
    first_block(rival, :top),
    first_block(rival, :left),
  )
  prove is_worth_the_runs(best, bottom, right, top, left, flowers)
}
