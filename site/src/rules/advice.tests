import ./benches { Bench }
import ./borders { known_border }
import ./cloths { Stock }
import ./samples { offered, tea }

expect tally(known_border(:palace), :left) == "28 + 2 gaps = 30"
expect tally(Border(tea), :top) == "0 of 29"

test "two gaps that run together are too wide" {
  border = Bench(known_border(:palace)).choose_at(:left, 19).slide(false).border
  expect first_fault(border, :top)
    == "A gap on the left side is too wide. Slide a block to split it in two."
  expect tally(border, :left) == "28 of 30"
}

test "there's advice just when a border doesn't close" (
  stock: Stock,
  side: Side,
  unit: u8,
  picks: List<u8>,
  is_flipped: Bool,
) {
  cloth = stock.cloth()
  var bench = Bench(known_border(stock)).choose_at(side, Int(unit) % cloth.length(side)).lift()
  for pick in picks {
    block = offered(cloth, pick)
    if block.length <= bench.row().bare() { bench = bench.add(block) }
  }

  if is_flipped { bench = bench.flip() }
  expect (first_fault(bench.border, :bottom) is none) == bench.border.closes()
}
