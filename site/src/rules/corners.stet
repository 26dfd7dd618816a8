// What a corner's diagonal does to the blocks that run into it. Here every block is placed by its
// distance from that corner, so the diagonal is wherever that distance equals the depth.
import ./blocks { Block, Offset }
import ./rows { Laid }

// What the two sides make where they meet.
pub table Join | label: Str            | passes: Bool {
  unfinished   | "Open corner"         | false
  two_headed   | "Two-headed elephant" | false
  two_tailed   | "Two-tailed elephant" | false
  bent         | "Bent elephant"       | false
  half         | "Cut elephant"        | false
  missed       | "Vines miss"          | false
  ragged       | "Ragged flower"       | true
  plain        | "Plain vine"          | true
  rosette      | "Rosette"             | true
}

pub type End = head | tail

pub fn join(one: [Laid], other: [Laid]) -> Join {
  claim result.passes == (vines_meet(one, other) and is_unharmed(one) and is_unharmed(other))

  // A rosette is a passing corner that has a flower from each side, of one kind and with one heart.
  claim if result == :rosette {
    any a in one {
      any b in other { a.block == b.block and is_halved(a) and is_halved(b) }
    }
  }

  if lost_end(one) is some(lost) { return monster(lost, lost_end(other)) }
  if lost_end(other) is not none { return :half }
  here = vine_crossing(one) else return :unfinished
  there = vine_crossing(other) else return :unfinished
  if here != there { return :missed }
  if halved_flower(one) is some(flower) and halved_flower(other) == flower { return :rosette }
  if one.any(is_flower_cut) or other.any(is_flower_cut) { :ragged } else { :plain }
}

table monster(lost: End, other_lost: End?) -> Join {
  _     | none        => :half
  :tail | some(:tail) => :two_headed
  :head | some(:head) => :two_tailed
  _     | _           => :bent
}

// Which end of an elephant the diagonal takes off. Elephants are carved facing away from the start
// of their block.
fn lost_end(side: [Laid]) -> End? {
  cut = try side.first_where(is_elephant_cut)
  if cut.is_flipped { :head } else { :tail }
}

pub fn is_elephant_cut(laid: Laid) -> Bool {
  :elephants(_, tail_room, head_room) = laid.block.figure else return false
  laid.at < (if laid.is_flipped { head_room } else { tail_room })
}

// How far a flower's heart is beyond the diagonal, measured along the side.
fn heart_offset(laid: Laid) -> Int? {
  :flower(along, depth, _) = laid.block.figure else return none
  (if laid.is_flipped { laid.end() - along } else { laid.at + along }) - depth
}

pub fn is_cut_through_heart(laid: Laid) -> Bool { heart_offset(laid) == 0 }

fn halved_flower(side: [Laid]) -> Block? { side.first_where(is_cut_through_heart)?.block }

pub fn is_flower_cut(laid: Laid) -> Bool {
  :flower(_, _, reach) = laid.block.figure else return false
  heart_offset(laid) is some(offset) and offset.abs() <= reach
}

// The depth at which a side's vine reaches the diagonal, in thirds of a unit.
pub fn vine_crossing(side: [Laid]) -> Int? {
  claim if result is some(thirds) {
    any laid in side { touches_diagonal(laid, thirds) }
  }

  claim (result is none) == every laid in side { crossing(laid) is none }

  // A broken vine may cross twice, and it's the first crossing that counts.
  claim every i, laid in side {
    if crossing(laid) is not none and every nearer in side[..i] { crossing(nearer) is none } {
      result == crossing(laid)
    }
  }

  crossing(try side.first_where(laid => crossing(laid) is not none))
}

// The same for one block. It's none if its vine doesn't touch the diagonal.
pub fn crossing(laid: Laid) -> Int? {
  claim if result is some(thirds) { touches_diagonal(laid, thirds) }
  claim every thirds: Int {
    if touches_diagonal(laid, thirds) { result == thirds }
  }

  for along in 0..=laid.block.length {
    distance = laid.at + along
    halves_past = 2 * distance - vine_halves(laid, along)
    if halves_past > 0 and along == 0 { return none }

    // A vine only crosses between two marks while it's heading for the hem. It then gains three
    // halves on the diagonal in each unit, so each half that it's past is a third of a unit.
    if halves_past >= 0 { return 3 * distance - halves_past }
  }

  none
}

fn vine_halves(laid: Laid, along: Offset) -> Int {
  laid.block.vine_halves(if laid.is_flipped { laid.block.length - along } else { along })
}

// Whether the vine, run straight from mark to mark, is `thirds` deep when it's `thirds` along.
pub spec fn touches_diagonal(laid: Laid, thirds: Int) -> Bool {
  along = if laid.is_flipped {
    3 * (laid.at + laid.block.length) - thirds
  } else {
    thirds - 3 * laid.at
  }

  if along < 0 or along > 3 * laid.block.length { return false }
  before = laid.block.vine_halves(along / 3)
  after = laid.block.vine_halves((along + 2) / 3)
  3 * before + (after - before) * (along % 3) == 2 * thirds
}

// The diagonal goes through its flower's heart.
pub spec fn is_halved(laid: Laid) -> Bool {
  laid.block.figure is :flower(along, depth, _)
    and depth == laid.at + if laid.is_flipped { laid.block.length - along } else { along }
}

spec fn vines_meet(one: [Laid], other: [Laid]) -> Bool {
  vine_crossing(one) is not none and vine_crossing(one) == vine_crossing(other)
}

pub spec fn is_unharmed(side: [Laid]) -> Bool {
  every laid in side {
    if laid.block.figure is :elephants(_, tail_room, head_room) {
      if laid.is_flipped { laid.at >= head_room } else { laid.at >= tail_room }
    }
  }
}

// A corner never passes unless one point of its diagonal is on a vine from each side.
pub proof fn passing_vines_touch(one: [Laid], other: [Laid]) {
  require join(one, other).passes
  claim any a in one {
    any b in other {
      any thirds: Int { touches_diagonal(a, thirds) and touches_diagonal(b, thirds) }
    }
  }
}

// Two halves of a flower are never denied their rosette at a corner that passes.
pub proof fn halves_make_a_rosette(one: [Laid], other: [Laid], length: Int, a: Laid, b: Laid) {
  require rows.fit_in_order(one, length) and rows.fit_in_order(other, length)
  require one.has(a) and other.has(b) and a.block == b.block and is_halved(a) and is_halved(b)
  require join(one, other).passes
  claim join(one, other) == :rosette

  only_the_first_is_halved(one, length, a)
  only_the_first_is_halved(other, length, b)
}

// A halved flower starts within a unit of the corner, which leaves no room for a block before it.
proof fn only_the_first_is_halved(side: [Laid], length: Int, laid: Laid) {
  require rows.fit_in_order(side, length) and side.has(laid) and is_halved(laid)
  claim side[0] == laid
}
