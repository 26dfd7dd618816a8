// Whether the blocks along one side add up, and carry the vine from end to end.
import ./blocks { Lane }
import ./rows { Row, total_length }

// The printer can bridge this much bare cloth with a brush.
pub const gap_length = 1

pub type Fit = short | wide_gap | broken_vine | exact

pub fn fit(row: Row, gaps_permitted: Size) -> Fit {
  claim (result == :exact) == (adds_up(row, gaps_permitted) and carries_vine(row))
  claim if result == :exact {
    every i in 1..row.laid.size { row.laid[i].at - row.laid[i - 1].end() <= 1 }
  }

  // Nor is there a wide gap at either corner.
  claim if result == :exact and row.laid.first() is some(first) { first.at <= 1 }
  claim if result == :exact and row.laid.last() is some(last) { row.length - last.end() <= 1 }

  gaps = row.gaps()
  if row.bare() > gaps_permitted * gap_length { return :short }
  if gaps.any(gap => gap != gap_length) { return :wide_gap }
  if lane_changes(row).is_empty() { :exact } else { :broken_vine }
}

// Only the changes of lane that leave no room for a block to mend them.
pub fn vine_breaks(row: Row) -> List<Int> {
  lane_changes(row).filter(i => row.laid[i].at - row.laid[i - 1].end() <= gap_length)
}

// The index of each block whose vine doesn't start in the lane where the one before left it.
fn lane_changes(row: Row) -> List<Int> {
  claim result.is_empty() == carries_vine(row)

  var breaks = List<Int>()
  for i in 1..row.laid.size {
    if row.laid[i - 1].exit() != row.laid[i].entry() { breaks.push(i) }
  }

  breaks
}

// The blocks, with one unit for each gap, total the side exactly.
pub spec fn adds_up(row: Row, gaps_permitted: Int) -> Bool {
  row.gaps().size <= gaps_permitted and total_length(row.laid) + row.gaps().size == row.length
}

pub spec fn carries_vine(row: Row) -> Bool {
  every i in 1..row.laid.size {
    before = row.laid[i - 1]
    after = row.laid[i]
    before.block.vine_halves(if before.is_flipped { 0 } else { before.block.length })
      == after.block.vine_halves(if after.is_flipped { after.block.length } else { 0 })
  }
}

// A gap that the printer carries the vine across with a brush.
pub data Bridge { at: Int, lane: Lane }

pub fn bridges(row: Row) -> List<Bridge> {
  claim every bridge in result {
    any i in 0..row.laid.size { bridge_after(row, i) == bridge }
  }

  claim every i in 0..row.laid.size {
    if bridge_after(row, i) is some(bridge) { result.has(bridge) }
  }

  var found = List<Bridge>()
  for i in 0..row.laid.size {
    if bridge_after(row, i) is some(bridge) { found.push(bridge) }
  }

  found
}

// The bridge from a block to the next, if they're a unit apart and their vines are level.
pub fn bridge_after(row: Row, index: Size) -> Bridge? {
  require index < row.laid.size
  spec from = row.laid[index]
  claim (result is not none)
    == (row.laid.get(index + 1) is some(to)
      and to.at == from.at + from.block.length + 1
      and to.vine_sixths(3 * to.at) == from.vine_sixths(3 * from.end()))
  claim if result is some(bridge) {
    bridge.at == from.at + from.block.length and 6 * bridge.lane == from.vine_sixths(3 * bridge.at)
  }

  (before, after) = (row.laid[index], try row.laid.get(index + 1))
  if after.at - before.end() != gap_length or before.exit() != after.entry() { return none }
  Bridge { at: before.end(), lane: before.exit() }
}
