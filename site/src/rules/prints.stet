// A cloth that's ready to be stamped, and how well it pleases the customer.
import ./borders { Border, known_border }
import ./cloths { Cloth, Side, Stock }
import ./corners { is_elephant_cut }
import ./rows { Laid, Row }
import ./sides { Bridge, bridge_after }

// The page only stamps a Print, so it can't stamp a border that doesn't close.
pub type Print { pub readonly border: Border }
  claim @border.closes()

pub fn Print.of(take border: Border) -> Print? {
  claim (result is not none) == border.closes()
  claim if result is some(print) { print.border == border }

  if border.closes() { Print { border } } else { none }
}

// What one beat puts on the cloth: a block, and any bridge from it to the next.
pub data Impression { side: Side, laid: Laid, bridge: Bridge? }

// The blocks in the order that they're stamped, which is once around the cloth.
pub fn Print.impressions(self) -> List<Impression> {
  claim result
    == @impressions_on(:bottom)
      + @impressions_on(:right)
      + @impressions_on(:top)
      + @impressions_on(:left)

  Side.all.flat_map(side => @impressions_on(side))
}

pub fn Print.impressions_on(self, side: Side) -> List<Impression> {
  claim result.size == @border.row(side).laid.size
  claim every i, laid in @border.row(side).laid {
    result[i] == Impression { side, laid, bridge: bridge_after(@border.row(side), i) }
  }

  row = @border.row(side)
  List.filled_by(row.laid.size, i => Impression {
    side,
    laid: row.laid[i],
    bridge: bridge_after(row, i),
  })
}

// Stamping is timed in beats. The blocks are lifted off, each is stamped in one beat, and then the
// middle of the cloth is filled in.
pub const lifting_beats = 4.0
pub const finishing_beats = 6.0

pub fn Print.last_beat(self) -> F64 { lifting_beats + F64(@impressions().size) + finishing_beats }

// A block comes down for this much of its beat, and then leaves its mark and rises.
pub const touchdown = 0.4

// The impressions that are on the cloth by this beat.
pub fn Print.stamped_by(self, beat: F64) -> List<Impression> {
  spec all = @impressions()
  claim result.size <= all.size and result == all[..result.size]
  claim if beat >= @last_beat() { result == all }

  // Each block lands during its own beat.
  claim every i in 0..all.size {
    if beat <= lifting_beats + F64(i) { result.size <= i }
  }

  claim every i in 1..=all.size {
    if beat >= lifting_beats + F64(i) { result.size >= i }
  }

  var stamped = @impressions()
  stamped.truncate((beat - lifting_beats - touchdown).ceil().to_int_clamped(0, stamped.size))
  prove @last_beat() >= lifting_beats + F64(all.size)
  prove if beat >= lifting_beats + F64(all.size) { stamped.size == all.size }
  stamped
}

// A print earns a star for each wish that it grants.
pub type Wish = closed | rosettes | procession
pub type Stars = Int where 0 <= it <= 3

pub fn Print.stars(self) -> Stars {
  claim result
    == 1 + (if has_rosettes(@border) { 1 } else { 0 }) + (if has_herd(@border) { 1 } else { 0 })

  Wish.all.count(wish => grants(@border, wish))
}

pub fn earns_three_stars(border: Border) -> Bool {
  claim result
    == (border.closes()
      and has_rosettes(border)
      and longest_procession(border) >= border.cloth.herd)

  Print.of(border)?.stars() == 3
}

pub spec fn can_earn_three_stars(cloth: Cloth) -> Bool {
  any border: Border { border.cloth == cloth and earns_three_stars(border) }
}

pub spec fn has_rosettes(border: Border) -> Bool {
  opaque

  every side: Side { border.join(side) == :rosette }
}

pub proof fn each_corner_has_a_rosette(border: Border, side: Side) {
  require has_rosettes(border)
  claim border.join(side) == :rosette
}

// Of two prints with the same blocks, one has fewer stars only if its cloth asks for more
// elephants.
pub proof fn only_the_herd_costs_a_star(one: Print, other: Print) {
  require has_rosettes(one.border) == has_rosettes(other.border)
  require longest_procession(one.border) == longest_procession(other.border)
  claim if one.stars() < other.stars() {
    other.border.cloth.herd <= longest_procession(other.border) < one.border.cloth.herd
  }
}

spec fn has_herd(border: Border) -> Bool {
  opaque

  any is_flipped: Bool { elephants_facing(border, is_flipped) >= border.cloth.herd }
}

pub spec fn elephants_facing(border: Border, is_flipped: Bool) -> Int {
  Side.all.sum(side => elephants_along(border.row(side), is_flipped))
}

pub spec fn elephants_along(row: Row, is_flipped: Bool) -> Int {
  opaque

  row.laid.filter(it => it.is_flipped == is_flipped).sum(it => it.block.elephant_count())
}

// Every cloth in stock has a working border: one that closes, and earns all three stars, as the
// help promises. The build tries each known border against the rules.
const known_borders_earn_all: Bool = Stock.all.all(stock => earns_three_stars(known_border(stock)))

claim known_borders_earn_all

pub fn grants(border: Border, wish: Wish) -> Bool {
  claim if border.closes() {
    result == match wish {
      :closed => true
      :rosettes => has_rosettes(border)
      :procession => has_herd(border)
    }
  }

  match wish {
    :closed => border.closes()
    :rosettes => rosettes(border) == 4
    :procession => procession(border) >= border.cloth.herd
  }
}

pub fn rosettes(border: Border) -> Int {
  claim (result == 4) == has_rosettes(border)

  Side.all.count(side => border.join(side) == :rosette)
}

// How many whole elephants march the same way around, counting whichever way has more.
pub fn procession(border: Border) -> Int {
  claim if border.closes() { result == longest_procession(border) }

  max(marching(border, false), marching(border, true))
}

pub spec fn longest_procession(border: Border) -> Int {
  max(elephants_facing(border, false), elephants_facing(border, true))
}

fn marching(border: Border, is_clockwise: Bool) -> Int {
  claim if border.closes() { result == elephants_facing(border, is_clockwise) }

  var count = 0
  for i, side in Side.all {
    invariant if border.closes() {
      count == Side.all[..i].sum(it => elephants_along(border.row(it), is_clockwise))
    }

    proof {
      if border.closes() { borders.closed_borders_have_whole_elephants(border, side) }
    }

    count += marching_along(border.row(side), is_clockwise)
  }

  count
}

fn marching_along(row: Row, is_clockwise: Bool) -> Int {
  claim if borders.has_whole_elephants(row) { result == elephants_along(row, is_clockwise) }

  marchers = row.laid.filter(laid => laid.is_flipped == is_clockwise and is_whole(laid, row.length))
  marchers.sum(laid => laid.block.elephant_count())
}

pub fn is_whole(laid: Laid, side_length: Int) -> Bool {
  not is_elephant_cut(laid) and not is_elephant_cut(laid.mirrored(side_length))
}
