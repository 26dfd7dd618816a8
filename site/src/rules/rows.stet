// The blocks that lie along one side of the cloth.
import json { Json }
import ./blocks { Block, Lane }

part proofs/rows

// A block that starts `at` units from a corner. Each block has a twin that's carved as its mirror
// image, and a flipped block is that twin.
pub data Laid { block: Block, at: Int, is_flipped: Bool = false }
Laid is Json

pub fn Laid.end(self) -> Int { @at + @block.length }

pub fn Laid.entry(self) -> Lane {
  if @is_flipped { @block.exit } else { @block.entry }
}

pub fn Laid.exit(self) -> Lane {
  if @is_flipped { @block.entry } else { @block.exit }
}

// The vine's depth in sixths of a unit, at a distance along the side in thirds. It runs straight
// from mark to mark, and is taken as level beyond the block's ends.
pub spec fn Laid.vine_sixths(self, thirds: Int) -> Int {
  into = max(0, min(thirds - 3 * @at, 3 * @block.length))
  along = if @is_flipped { 3 * @block.length - into } else { into }
  before = @block.vine_halves(along / 3)
  after = @block.vine_halves((along + 2) / 3)
  3 * before + (after - before) * (along % 3)
}

// The same block as it's seen from the corner at the other end of the side.
pub fn Laid.mirrored(self, side_length: Int) -> Laid {
  Laid { block: @block, at: side_length - @end(), is_flipped: not @is_flipped }
}

pub data Stretch { at: Int, length: Int }

pub fn total_length(laid: [Laid]) -> Int { laid.sum(it => Int(it.block.length)) }

// No block hangs over an end of its side, and none overlaps the next.
pub type Row { pub readonly length: Size, pub readonly laid: List<Laid> }
  claim every it in @laid { 0 <= it.at and it.end() <= @length }
  claim every i in 1..@laid.size { @laid[i - 1].end() <= @laid[i].at }

pub fn Row.new(length: Size) -> Row { Row { length, laid: [] } }

// This is none if the blocks overlap, are out of order or don't fit.
pub fn Row.checked(length: Size, take laid: List<Laid>) -> Row? {
  claim (result is not none) == fit_in_order(laid, length)
  claim if result is some(row) { row.length == length and row.laid == laid }

  if laid.any(it => it.at < 0 or it.at > length - it.block.length) { return none }
  for i in 1..laid.size {
    if laid[i - 1].end() > laid[i].at { return none }
  }

  Row { length, laid }
}

pub spec fn fit_in_order(laid: [Laid], length: Int) -> Bool {
  (every it in laid { 0 <= it.at and it.at + it.block.length <= length })
    and every i in 1..laid.size { laid[i - 1].at + laid[i - 1].block.length <= laid[i].at }
}

// How much of the side has no block on it.
pub fn Row.bare(self) -> Int { @length - total_length(@laid) }

// The length of each stretch of bare cloth, including any at the two ends.
pub fn Row.gaps(self) -> List<Int> {
  claim total_length(@laid) + result.sum() == @length
  claim every gap in result { gap > 0 }
  claim every i in 1..@laid.size { is_listed(@laid[i].at - @laid[i - 1].end(), result) }

  // No stretch is split or joined to another, even at a corner.
  claim result == range_list(0, @laid.size + 1).map(it => @bare_before(it)).filter(gap => gap > 0)

  var gaps = List<Int>(), reached = 0
  for i, laid in @laid {
    invariant gaps == range_list(0, i).map(it => @bare_before(it)).filter(gap => gap > 0)

    if laid.at > reached { gaps.push(laid.at - reached) }
    reached = laid.end()
  }

  if reached < @length { gaps.push(@length - reached) }
  gaps
}

// The bare cloth just before a block, or before the far corner if there's no such block.
spec fn Row.bare_before(self, index: Int) -> Int {
  (@laid.get(index)?.at else @length)
    - (if @laid.get(index - 1) is some(it) { it.at + it.block.length } else { 0 })
}

spec fn is_listed(gap: Int, gaps: [Int]) -> Bool {
  gap == 0 or any listed in gaps { listed == gap }
}

// The bare cloth before each block and after the last, even where there's none.
pub fn Row.stretches(self) -> List<Stretch> {
  claim result.size == @laid.size + 1
  claim every stretch in result { @is_whole_stretch(stretch) }
  claim result[0].at == 0 and every i, it in @laid { result[i + 1].at == it.at + it.block.length }

  List.filled_by(@laid.size + 1, i => {
    at = if i == 0 { 0 } else { @laid[i - 1].end() }
    Stretch { at, length: (@laid.get(i)?.at else @length) - at }
  })
}

// No block lies on any of it, and each of its ends is against a block or a corner.
pub spec fn Row.is_whole_stretch(self, stretch: Stretch) -> Bool {
  (from, to) = (stretch.at, stretch.at + stretch.length)
  0 <= from <= to <= @length
    and (every it in @laid { it.at + it.block.length <= from or to <= it.at })
    and (from == 0 or any it in @laid { it.at + it.block.length == from })
    and (to == @length or any it in @laid { it.at == to })
}

// The blocks as they're seen from the corner at the end of the side, nearest first.
pub fn Row.mirrored(self) -> List<Laid> {
  claim result.size == @laid.size
  claim every i, seen in result {
    real = @laid[@laid.size - 1 - i]
    seen.block == real.block
      and seen.is_flipped != real.is_flipped
      and real.at + real.block.length + seen.at == @length
  }

  @laid.map(it => it.mirrored(@length)).reversed()
}

// Lays a block as near as it can to where it's wanted, and pushes its neighbors aside to make room.
// Returns its index, or none if the side has too little bare cloth left.
pub fn Row.lay(edit self, wanted: Laid) -> Size? {
  claim (result is none) == (wanted.block.length > old @bare())
  claim if result is none { identical(self, old self) }
  claim if result is some(index) {
    @laid.size == old @laid.size + 1
      and is_same_carving(@laid[index], wanted)
      and every i, it in old @laid {
        is_same_carving(@laid[if i < index { i } else { i + 1 }], it)
      }
  }

  claim @length == old @length

  // It goes after just those blocks whose middles are before its own.
  claim if result is some(index) {
    every i, it in old @laid { (i < index) == (it.at + it.end() < wanted.at + wanted.end()) }
  }

  // Where the cloth is bare, it lands exactly as it's wanted and nothing else moves.
  claim if result is some(index) and (old self).has_place_for(wanted) {
    @laid == old @laid[..index] + [wanted] + old @laid[index..]
  }

  if wanted.block.length > @bare() { return none }

  // Comparing middles lets a block that's dragged halfway over another change places with it.
  index = @laid.count(it => it.at + it.end() < wanted.at + wanted.end())
  prove every i, it in @laid { (i < index) == (it.at + it.end() < wanted.at + wanted.end()) }
  earliest = total_length(@laid[..index])
  slack = (wanted.at - earliest).clamp(0, @bare() - wanted.block.length)
  var crowded = @laid
  crowded.insert(index, Laid { ..wanted, at: earliest + slack })
  proof bare_places_need_no_pushing(self, wanted, index)
  @laid = pushed_apart(crowded, index, slack, @length)
  index
}

pub spec fn Row.has_place_for(self, wanted: Laid) -> Bool {
  0 <= wanted.at <= @length - wanted.block.length
    and every it in @laid { it.end() <= wanted.at or wanted.end() <= it.at }
}

pub spec fn is_same_carving(a: Laid, b: Laid) -> Bool {
  a.block == b.block and a.is_flipped == b.is_flipped
}

// Moves each block as little as it can, so that none overlap and there's no more than `slack` of
// bare cloth before the one at `index`.
fn pushed_apart(crowded: [Laid], index: Size, slack: Int, length: Size) -> List<Laid> {
  proved require 0 <= slack <= length - total_length(crowded)
  claim result.size == crowded.size
  claim every i, it in result {
    is_same_carving(it, crowded[i]) and 0 <= it.at and it.end() <= length
  }

  claim every i in 1..result.size { result[i - 1].end() <= result[i].at }

  spec is_already_apart =
    fit_in_order(crowded, length) and index < crowded.size and slack == bare_up_to(crowded, index)
  claim if is_already_apart { result == crowded }

  bare = length - total_length(crowded)
  var apart = List<Laid>(), covered = 0, bare_before = 0
  for i, laid in crowded {
    invariant if is_already_apart {
      apart == crowded[..i] and bare_before == if i == 0 { 0 } else { bare_up_to(crowded, i - 1) }
    }

    proof bare_cloth_accumulates(crowded, length, min(i, index), max(i, index))
    most_bare = if i <= index { slack } else { bare }
    bare_before = (laid.at - covered).clamp(bare_before, most_bare)
    apart.push(Laid { ..laid, at: covered + bare_before })
    covered += laid.block.length
  }

  apart
}

spec fn bare_up_to(laid: [Laid], index: Size) -> Int {
  require index < laid.size

  laid[index].at - laid[..index].sum(it => Int(it.block.length))
}

pub fn Row.lift(edit self, index: Size) -> Laid {
  require index < @laid.size
  claim result == old @laid[index] and @length == old @length
  claim @laid == old @laid[..index] + old @laid[index + 1..]

  @laid.remove(index)
}

pub fn Row.flip(edit self, index: Size) {
  require index < @laid.size

  @laid[index].is_flipped = not @laid[index].is_flipped
}

pub fn Row.swap_with_next(edit self, index: Size) {
  require index + 1 < @laid.size

  (first, second) = (@laid[index], @laid[index + 1])
  @laid[index] = Laid { ..second, at: first.at }
  @laid[index + 1] = Laid { ..first, at: second.end() - first.block.length }
}
