import ./borders { known_border }
import ./cloths { Stock }
import ./samples { Muddle, muddled, offered, tray }

fn with_blocks(blocks: [Block]) -> Bench {
  var bench = Bench(Border(tray))
  for block in blocks { bench = bench.add(block) }
  bench
}

fn listed(bench: Bench) -> Text {
  bench.row().laid.map(it => "{it.block.name} {it.at}").join(", ")
}

test "a block goes in the first stretch that can hold it" {
  holed = with_blocks([:marigold, :sprig, :elephant]).choose_at(:bottom, 4).lift()
  expect listed(holed.add(:tendril)) == "marigold 0, tendril 4, elephant 7"
  expect listed(holed.add(:marigold)) == "marigold 0, elephant 7, marigold 12"
}

test "a block that fits no one stretch pushes the others together" {
  var bench = Bench(known_border(:tray))
  bench = bench.choose_at(:right, 4).lift().choose_at(:right, 17).lift()
  expect listed(bench.add(:sprig)) == "marigold 0, sprig 4, elephant 7, elephant 12, marigold 18"
  expect bench.add(:elephant) fails NoRoom { block: :elephant, side: :right, bare: 4 }
}

test "a block slides a unit at a time, and hops a neighbor that can't be pushed" {
  bench = with_blocks([:elephant, :tendril])
  expect listed(bench.slide(true)) == "elephant 0, tendril 6"
  expect listed(bench.slide(false)) == "tendril 0, elephant 2"
  expect listed(bench.choose_next().slide(true)) == "elephant 1, tendril 6"
  expect bench.choose_next().slide(false) == bench.choose_next()
}

test "with no block chosen, there's nothing to lift, flip or slide" {
  bench = with_blocks([:tendril]).choose_at(:bottom, 2)
  expect bench.lift() == bench and bench.flip() == bench and bench.slide(true) == bench
}

test "a side is repeated opposite, and can then be cleared by itself" {
  bench = with_blocks([:marigold, :sprig]).repeat_opposite().clear_side()
  expect Side.all.map(side => listed(bench.turned_to(side))) == ["", "", "marigold 0, sprig 4", ""]
}

// A slide, worked out as a person would: the block shoves whatever it's touching.
fn plainly_slid(row: Row, index: Int, step: Int) -> List<Laid> {
  var laid = row.laid, front = index
  while 0 <= front + step < laid.size
      and laid[min(front, front + step)].end() == laid[max(front, front + step)].at {
    front += step
  }

  if laid[front].at + step >= 0 and laid[front].end() + step <= row.length {
    for i in min(index, front)..=max(index, front) { laid[i].at += step }
  } else if front != index {
    laid[index].at += step * laid[index + step].block.length
    laid[index + step].at -= step * laid[index].block.length
    laid.swap(index, index + step)
  }

  laid
}

test "a slide leaves each block where a plain model does" (stock: Stock, muddle: Muddle) {
  for border in [muddled(stock.cloth(), muddle).border, known_border(stock)] {
    for side in Side.all {
      row = border.row(side)
      for index, laid in row.laid {
        bench = Bench(border).choose_at(side, laid.at)
        expect bench.slide(true).row().laid == plainly_slid(row, index, 1)
        expect bench.slide(false).row().laid == plainly_slid(row, index, -1)
      }
    }
  }
}

test "a block that's laid over others lifts just those that it overlaps" (
  stock: Stock,
  side: Side,
  pick: u8,
  place: u8,
) {
  bench = Bench(known_border(stock)).turned_to(side)
  cloth = stock.cloth()
  block = offered(cloth, pick)
  wanted = Laid { block, at: Int(place) % (cloth.length(side) - block.length + 1) }
  expect bench.lay_over(wanted).row().laid
    == bench.row().laid.filter(it => it.end() <= wanted.at)
      + [wanted]
      + bench.row().laid.filter(it => it.at >= wanted.end())
}
