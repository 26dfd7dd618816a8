import random
import ./borders { known_border }
import ./cloths { Cloth, Stock }
import ./corners
import ./rows { Row }
import ./samples { muddled, still_lying }
import ./sides

test "each cloth in stock asks for the most elephants that any border has room for" {
  stock = each(Stock.all)
  found = finest(Border(stock.cloth())) else panic("it has a known border")
  expect prints.procession(found) == stock.herd
  expect finest(known_border(stock)) == known_border(stock)
}

// The slow model lays out every row that there is, and leaves the judging to the game's own rules.
fn every_row(cloth: Cloth, length: Length, take laid: List<Laid>, gaps: Int) -> List<Row> {
  reached = laid.last()?.end() else 0
  var found = List<Row>()
  if length - reached <= 2 {
    row = Row.checked(length, laid) else panic("they were laid in order")
    if sides.fit(row, cloth.gaps) == :exact and has_half_rosette(row.mirrored()) { found.push(row) }
  }

  for block in cloth.blocks {
    for gap in 0..=min(gaps, 1) {
      for is_flipped in [false, true] {
        next = Laid { block, at: reached + gap, is_flipped }
        if next.end() > length or (laid.last()?.exit() else next.entry()) != next.entry() {
          continue
        }

        if not has_half_rosette(laid + [next]) { continue }
        found.append(every_row(cloth, length, laid + [next], gaps - gap))
      }
    }
  }

  found
}

fn has_half_rosette(laid: [Laid]) -> Bool { corners.join(laid, laid) == :rosette }

// Of the rows that have the same two ends, only the best can be part of the finest border.
fn best_rows(rows: [Row], mine: Row, is_clockwise: Bool) -> List<Row> {
  var best = Map<(Block, Block), Row>()
  for row in rows.sorted_by(
    row => (
      row.laid.filter(it => it.is_flipped == is_clockwise).sum(it => it.block.elephant_count()),
      row.laid.count(it => mine.laid.has(it)),
    )
  ) {
    best[(row.laid[0].block, row.laid[row.laid.size - 1].block)] = row
  }

  best.values()
}

// The most elephants, and then the most blocks kept.
fn plainly_finest(mine: Border) -> (Int, Int)? {
  cloth = mine.cloth
  (long, short) =
    (every_row(cloth, cloth.width, [], cloth.gaps), every_row(cloth, cloth.height, [], cloth.gaps))
  var scores = List<(Int, Int)>()
  for is_clockwise in [false, true] {
    var borders: List<Border> = [Border(cloth)]
    for side in Side.all {
      rows = best_rows(if side.is_long() { long } else { short }, mine.row(side), is_clockwise)
      borders = borders.flat_map(border => rows.filter_map(row => {
        var longer = border
        longer.set_row(side, row)
        if side == :bottom or longer.join(side) == :rosette { some(longer) } else { none }
      }))
    }

    for border in borders.filter(it => it.closes() and prints.rosettes(it) == 4) {
      scores.push((prints.procession(border), still_lying(mine, border)))
    }
  }

  scores.max()
}

fn one_of(edit rng: random.Rng, blocks: [Block]) -> Block { blocks[rng.below(blocks.size)] }

// More blocks, more of the shortest, or longer sides would make too many rows to lay out.
fn small_cloth(edit rng: random.Rng) -> Cloth {
  Cloth {
    ..Stock.tray.cloth(),
    width: 22 + rng.below(4),
    height: 22 + rng.below(2),
    gaps: rng.below(3),
    blocks: Set.of([
      one_of(edit rng, [:elephant, :trumpeter, :calf, :mother]),
      one_of(edit rng, [:marigold, :sunflower, :jasmine, :lotus]),
      one_of(edit rng, Block.all.filter(it => it.length > 3)),
      one_of(edit rng, Block.all),
    ]),
  }
}

test "the search does as well as trying every row" {
  set_time_limit(5m)
  var rng = random.new(1), with_elephants = 0, without_borders = 0
  for _ in 0..80 {
    cloth = small_cloth(edit rng)
    muddle = List.filled_by(
      rng.below(40),
      _ => (Side.all[rng.below(4)], u8(rng.below(4)), u8(rng.below(25)), rng.below(2) == 0),
    )
    mine = muddled(cloth, muddle).border
    best = plainly_finest(mine)
    expect finest(mine).map(it => (prints.procession(it), still_lying(mine, it))) == best
    if best is none { without_borders += 1 } else if best?.0 != 0 { with_elephants += 1 }
  }

  expect with_elephants >= 25 and without_borders >= 10
}
