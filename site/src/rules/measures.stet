// The numerals that are chalked on bare cloth, which players do their sums from.
import ./rows { Row, Stretch }
import ./sides { gap_length }

// A numeral that's nearer than this to a corner would be cut by the mask.
const corner_room = 3

// The stretches that have their length written on them.
pub fn measured(row: Row) -> List<Stretch> {
  claim every stretch in result {
    row.is_whole_stretch(stretch) and gets_a_numeral(row, stretch)
  }

  claim every stretch in row.stretches() {
    if gets_a_numeral(row, stretch) { result.has(stretch) }
  }

  row.stretches().filter(stretch => {
    halves = 2 * stretch.at + stretch.length
    stretch.length > gap_length and min(halves, 2 * row.length - halves) >= 2 * corner_room
  })
}

// It's two units or more, and its middle is at least three from each corner.
spec fn gets_a_numeral(row: Row, stretch: Stretch) -> Bool {
  stretch.length >= 2 and 6 <= 2 * stretch.at + stretch.length <= 2 * row.length - 6
}
