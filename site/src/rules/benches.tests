import ./borders { known_border }

fn with_blocks(blocks: [Block]) -> Bench {
  var bench = Bench(Border(:tray))
  for block in blocks { bench = bench.add(block) }
  bench
}

fn listed(bench: Bench) -> Text {
  bench.row().laid.map(it => "{it.block.name} {it.at}").join(", ")
}

test "a block goes in the first stretch that can hold it" {
  holed = with_blocks([:marigold, :sprig, :elephant]).choose_at(:bottom, 4).lift()
  expect listed(holed.add(:tendril)) == "marigold 0, tendril 4, elephant 7"
  expect listed(holed.add(:marigold)) == "marigold 0, elephant 7, marigold 12"
}

test "a block that fits no one stretch pushes the others together" {
  var bench = Bench(known_border(:tray))
  bench = bench.choose_at(:right, 4).lift().choose_at(:right, 17).lift()
  expect listed(bench.add(:sprig)) == "marigold 0, sprig 4, elephant 7, elephant 12, marigold 18"
  expect bench.add(:elephant) fails NoRoom { block: :elephant, side: :right, bare: 4 }
}

test "a block slides a unit at a time, and hops a neighbor that can't be pushed" {
  bench = with_blocks([:elephant, :tendril])
  expect listed(bench.slide(true)) == "elephant 0, tendril 6"
  expect listed(bench.slide(false)) == "tendril 0, elephant 2"
  expect listed(bench.choose_next().slide(true)) == "elephant 1, tendril 6"
  expect bench.choose_next().slide(false) == bench.choose_next()
}

test "with no block chosen, there's nothing to lift, flip or slide" {
  bench = with_blocks([:tendril]).choose_at(:bottom, 2)
  expect bench.lift() == bench and bench.flip() == bench and bench.slide(true) == bench
}

test "a side is repeated opposite, and can then be cleared by itself" {
  bench = with_blocks([:marigold, :sprig]).repeat_opposite().clear_side()
  expect Side.all.map(side => listed(bench.turned_to(side))) == ["", "", "marigold 0, sprig 4", ""]
}
