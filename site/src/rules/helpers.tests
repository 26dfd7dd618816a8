// What the tests of the rules share.
import ./benches { Bench }
import ./blocks { Block }
import ./borders { Border }
import ./cloths { Cloth, Side, blocks_for }
import ./rows { Laid }

// Turns any generated number into one of a cloth's own blocks.
pub fn offered(cloth: Cloth, pick: u8) -> Block {
  blocks = blocks_for(cloth)
  blocks[Int(pick) % blocks.size]
}

// For each block to drop on a cloth: its side, which block, where, and whether it's flipped.
pub type Muddle = List<(Side, u8, u8, Bool)>

pub fn muddled(cloth: Cloth, muddle: Muddle) -> Bench {
  var bench = Bench(Border(cloth))
  for (side, pick, at, is_flipped) in muddle {
    block = offered(cloth, pick)
    bench = bench.turned_to(side).lay(Laid { block, at: at % 44, is_flipped }) catch _ { continue }
  }

  bench
}
