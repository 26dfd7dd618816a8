// Hints, which lead a block at a time to the nearest border that earns three stars.
import ./benches { Bench }
import ./borders { Border }
import ./cloths { Side }
import ./prints { earns_three_stars }
import ./rows { Laid, Row }
import ./searches { kept }

part proofs/hints

// Lays the next block of that border, in place of any that are in its way. This is none once the
// border earns three stars, as it does when they've all been laid.
pub fn hinted(bench: Bench) -> Bench? {
  // No hint changes a border that earns three stars, and every other border gets one.
  claim (result is none) == earns_three_stars(bench.border)

  // It lays a block of the goal that wasn't there, and lifts only those that are in its way.
  claim if result is some(after) {
    after.chosen_block() is some(hint)
      and goal(bench.border).row(after.side).laid.has(hint)
      and not bench.border.row(after.side).laid.has(hint)
      and every side: Side {
        every it in bench.border.row(side).laid {
          if side != after.side or benches.is_clear_of(it, hint) {
            after.border.row(side).laid.has(it)
          }
        }
      }
  }

  // If adding blocks can bring a border to three stars, a hint takes none away.
  claim if result is some(after) and can_be_finished(bench.border) {
    has_all_of(after.border, bench.border)
  }

  if earns_three_stars(bench.border) { return none }
  aimed_at = goal(bench.border)
  for side in bench.side.and_the_rest() {
    lying = bench.border.row(side).laid
    if aimed_at.row(side).laid.first_where(it => not lying.has(it)) is some(missing) {
      proof blocks_in_a_row_keep_clear(aimed_at.row(side), missing)
      return bench.turned_to(side).lay_over(missing)
    }
  }

  panic("a border that has all of those blocks earns three stars")
}

spec fn can_be_finished(border: Border) -> Bool {
  any finished: Border {
    finished.cloth == border.cloth and earns_three_stars(finished) and has_all_of(finished, border)
  }
}

spec fn has_all_of(border: Border, mine: Border) -> Bool {
  every side: Side {
    every it in mine.row(side).laid { border.row(side).laid.has(it) }
  }
}

// A three-star border that keeps as many of this one's blocks as any does.
fn goal(border: Border) -> Border {
  claim result.cloth == border.cloth and earns_three_stars(result)
  claim every rival: Border {
    if rival.cloth == border.cloth and earns_three_stars(rival) {
      kept(border, rival) <= kept(border, result)
    }
  }

  claim if can_be_finished(border) { has_all_of(result, border) }

  finest = searches.finest(border) else panic("every cloth can earn three stars")
  if prints.procession(finest) != border.cloth.herd { panic("a cloth asks for all that fit") }
  prove every other: Border {
    has_all_of(other, border) == (kept(border, other) == block_count(border))
      and kept(border, other) <= block_count(border)
  } by {
    keeping_all_is_keeping_most(border, other)
  }

  finest
}
