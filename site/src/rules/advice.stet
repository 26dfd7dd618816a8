// What the master printer has to say about a border.
import ./borders { Border }
import ./cloths { Cloth, Side }
import ./corners { Join }
import ./prints
import ./rows { total_length }
import ./sides

// Names the most pressing fault, looking first at the side that's being worked on.
pub fn first_fault(border: Border, current: Side) -> Text? {
  for side in current.and_the_rest() {
    if corner_fault(border.join(side), side.corner) is some(fault) { return fault }
  }

  for side in current.and_the_rest() {
    if side_fault(border, side) is some(fault) { return fault }
  }

  none
}

// An open corner needs no advice of its own, since one of its sides is unfinished too.
fn corner_fault(join: Join, corner: Str) -> Text? {
  match join {
    :two_headed =>
      "The {corner} corner makes a two-headed elephant! Lift both, and try flowers there."
    :two_tailed => "The elephant in the {corner} corner has two tails and no head."
    :bent => "Elephants don't bend. Move both away from the {corner} corner."
    :half => "The {corner} diagonal cuts an elephant. Give it more room."
    :missed => "The two vines reach the {corner} diagonal at different points."
    :unfinished | :ragged | :plain | :rosette => none
  }
}

fn side_fault(border: Border, side: Side) -> Text? {
  row = border.row(side)
  if not sides.vine_breaks(row).is_empty() {
    return "The vine is broken on the {side.name} side. Flip a block, or use one that bends it."
  }

  match border.fit(side) {
    :short => "The {side.name} side has {row.bare().with_noun("unit", "units")} left to fill."
    :wide_gap => "A gap on the {side.name} side is too wide. Slide a block to split it in two."
    :broken_vine | :exact => none
  }
}

// How a side adds up so far, such as "17 of 30" or "29 + 1 gap = 30".
pub fn tally(border: Border, side: Side) -> Text {
  row = border.row(side)
  covered = total_length(row.laid)
  if border.fit(side) is :short | :wide_gap or row.bare() == 0 {
    return "{covered} of {row.length}"
  }

  "{covered} + {row.gaps().size.with_noun("gap", "gaps")} = {row.length}"
}

pub fn gap_rule(cloth: Cloth) -> Text {
  if cloth.gaps == 0 { return "No gaps are allowed." }
  "A side may have {cloth.gaps.with_noun("gap", "gaps")} of one unit."
}

// The customer's opinion of a finished cloth.
pub fn review(border: Border) -> Text {
  wanted = "{border.cloth.herd} elephants marching one way"
  match (prints.grants(border, :rosettes), prints.grants(border, :procession)) {
    (true, true) => "A master's work! Four rosettes, and the whole procession on the march."
    (true, false) => "Lovely corners. For the last star, find room for {wanted}."
    (false, true) => "A fine procession. For the last star, cut two flowers of a kind through their hearts in each corner."
    (false, false) =>
      "It closes, and it will do. The customer had hoped for four rosettes and {wanted}."
  }
}
