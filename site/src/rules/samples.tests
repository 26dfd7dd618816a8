// Cloths, borders and ledgers that the tests share. The steps that page tests share are in
// ../helpers.tests.
import ./benches { Bench }
import ./blocks { Block }
import ./borders { Border }
import ./cloths { Cloth, Gaps, Side, Stock, known_side }
import ./ledgers { Ledger }
import ./orders { Choices, Dimensions }
import ./prints { Print }
import ./rows { Laid, Row }
import ./searches

pub const tray = Stock.tray.cloth()
pub const tea = Stock.tea.cloth()
pub const palace = Stock.palace.cloth()

// An order in the wedding cloth's colors.
pub fn choices(width: Int, height: Int, gaps: Gaps, blocks: [Block]) -> Choices {
  size = Dimensions.of(width, height) else panic("that size isn't allowed")
  Choices { size, gaps, blocks: Set.of(blocks), colors: :wedding }
}

pub fn sprigs(length: Size, starts: [Int]) -> Row {
  Row.checked(length, starts.map(at => Laid { block: :sprig, at })) else panic("they don't fit")
}

pub fn print_of(border: Border) -> Print { Print.of(border) else panic("it doesn't close") }

// Turns any generated number into one of a cloth's own blocks.
pub fn offered(cloth: Cloth, pick: u8) -> Block {
  blocks = cloth.offered()
  blocks[Int(pick) % blocks.size]
}

// For each block to drop on a cloth: its side, which block, where, and whether it's flipped.
pub type Muddle = List<(Side, u8, u8, Bool)>

pub fn muddled(cloth: Cloth, muddle: Muddle) -> Bench {
  var bench = Bench(Border(cloth))
  for (side, pick, at, is_flipped) in muddle {
    block = offered(cloth, pick)
    bench = bench.turned_to(side).lay(Laid { block, at: at % 44, is_flipped }) catch _ { continue }
  }

  bench
}

// The tray cloth's known border, with the sprig at the other end of each long side. It earns three
// stars.
pub fn own_border() -> Border {
  long_side = [
    Laid { block: :marigold, at: 0 },
    Laid { block: :sprig, at: 4 },
    Laid { block: :tendril, at: 7 },
    Laid { block: :elephant, at: 9 },
    Laid { block: :elephant, at: 14 },
    Laid { block: :elephant, at: 19 },
    Laid { block: :tendril, at: 24, is_flipped: true },
    Laid { block: :marigold, at: 26 },
  ]

  Border.of(tray, side => if side.is_long() { long_side } else { known_side(:tray, side) })
}

// The same with no elephants along the bottom, which earns two.
pub fn lesser_border() -> Border {
  var bench = Bench(own_border()).clear_side().add(:marigold)
  for _ in 0..6 { bench = bench.add(:sprig) }
  bench.add(:marigold).add(:marigold).border
}

// How many of one border's blocks lie just the same in another.
pub fn still_lying(mine: Border, other: Border) -> Int {
  Side.all.sum(side => mine.row(side).laid.count(laid => other.row(side).laid.has(laid)))
}

// Lays blocks one after another. A none is a gap.
fn in_a_row(blocks: [Block?]) -> List<Laid> {
  var laid = List<Laid>(), at = 0
  for block in blocks {
    if block is some(it) { laid.push(Laid { block: it, at }) }
    at += block?.length else 1
  }

  laid
}

// It isn't much like the known border, and only lacks a poppy at the end of its bottom side.
pub fn palace_but_one() -> Border {
  top = in_a_row([:poppy, :poppy, :mother, :mother, :mother, :mother, :elephant, none, :poppy])
  Border.of(palace, side => match side {
    :bottom => top[..top.size - 1]
    :top => top
    :right | :left => in_a_row([:poppy, :mother, :mother, :mother, :poppy, :poppy])
  })
}

// "The red cloth" is the one that most tests order when they need a cloth of their own. It's 36 by
// 26, with no gaps and these blocks, in the wedding cloth's red. It asks for twelve elephants, or
// for sixteen once it's given the mother and calf.
pub const red_blocks: List<Block> = [:elephant, :marigold, :tendril, :sprig]

// The red cloth's blocks, with any more.
pub fn red_and(more: [Block]) -> Set<Block> { Set.of(red_blocks + more) }

// The order for the red cloth, with any more blocks.
pub fn red_choices(more: [Block]) -> Choices { choices(36, 26, 0, red_blocks + more) }

// A marigold, a tendril and an elephant along the bottom.
pub fn begun(cloth: Cloth) -> Border {
  Bench(Border(cloth)).add(:marigold).add(:tendril).add(:elephant).border
}

// It has twelve elephants, which earn three stars on the red cloth, and no sprig.
pub fn red_print(cloth: Cloth) -> Print {
  var bench = Bench(Border(cloth))
  for side in Side.all {
    bench = bench.turned_to(side).add(:marigold).add(:marigold).add(:tendril)
    for _ in 0..(if side.is_long() { 4 } else { 2 }) { bench = bench.add(:elephant) }
    bench = bench.add(:tendril).flip().add(:marigold)
  }

  print_of(bench.border)
}

// The red cloth is on the table, and bare.
pub fn red_ledger() -> Ledger {
  var ledger = Ledger()
  expect ledger.choose(ledger.order(red_choices([])))
  ledger
}

// The red cloth is on the table, and its best print is being reworked: an elephant has been
// flipped.
pub fn reworking() -> Ledger {
  var ledger = red_ledger()
  cloth = ledger.last_chosen()
  print = finest_print(cloth)
  ledger.keep_print(print)
  expect ledger.keep_draft(Bench(print.border).choose_at(:bottom, 18).flip().border, Border(cloth))
  ledger
}

// Orders that all work, and differ in their width.
pub fn nth_choices(n: Int) -> Choices {
  choices(30 + n, 30, 1, [:elephant, :marigold, :tendril, :sprig])
}

pub fn finest_print(cloth: Cloth) -> Print {
  print_of(searches.finest(Border(cloth)) else panic("no border fits"))
}
