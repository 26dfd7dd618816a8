// What the tests of the rules share.
import ./blocks { Block }
import ./cloths { Cloth, blocks_for }

// Turns any generated number into one of a cloth's own blocks.
pub fn offered(cloth: Cloth, pick: u8) -> Block {
  blocks = blocks_for(cloth)
  blocks[Int(pick) % blocks.size]
}
