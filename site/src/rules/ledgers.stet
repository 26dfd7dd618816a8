// What's kept between visits. Only orders and blocks are saved, and the rules judge them afresh
// when they're read.
import json { Json }
import ./blocks { Block }
import ./borders { Border }
import ./cloths { Cloth, Count, Side, Stock, is_in_stock, opening_side }
import ./orders { Choices, Dimensions, nearest_size, tailored }
import ./prints { Print, Stars, can_earn_three_stars }
import ./rows { Laid }

part ledgers/reading, ledgers/shelf, ledgers/work, ledgers/changes, proofs/ledgers

// The blocks along each side, in the order of `Side`.
pub type Plan = List<List<Laid>>

// The maps are by the cloth's name. They're private, so that only this module edits them.
pub type Ledger {
  current: Stock = :tray,
  // It takes the place of `current` for as long as it's on the shelf.
  current_made: Text? = none,
  // The cloths that were made to measure, oldest first.
  made: Map<Text, Choices> = Map(),
  // It numbers their names, so that a cloth is never taken for one that was thrown away.
  last_number: u32 = 0,
  drafts: Map<Text, Plan> = Map(),
  best_prints: Map<Text, Plan> = Map(),
}

pub Ledger is Json

pub fn Ledger.new() -> Ledger { Ledger {} }
