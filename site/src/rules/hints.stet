// Hints, which lead a block at a time to the nearest border that earns three stars.
import ./benches { Bench }
import ./borders { Border }
import ./prints { earns_three_stars }
import ./searches

// Lays the next block of that border, in place of any that are in its way. This is none once the
// border earns three stars, as it does when they've all been laid.
pub fn hinted(bench: Bench) -> Bench? {
  // No hint changes a border that earns three stars.
  claim if earns_three_stars(bench.border) { result is none }

  if earns_three_stars(bench.border) { return none }
  aimed_at = goal(bench.border)
  for side in bench.side.and_the_rest() {
    lying = bench.border.row(side).laid
    if aimed_at.row(side).laid.first_where(it => not lying.has(it)) is some(missing) {
      return bench.turned_to(side).lay_over(missing)
    }
  }

  panic("a border that has all of those blocks earns three stars")
}

// A three-star border that keeps as many of this one's blocks as any does.
fn goal(border: Border) -> Border {
  finest = searches.finest(border) else panic("every cloth can earn three stars")
  if prints.procession(finest) != border.cloth.herd { panic("a cloth asks for all that fit") }
  finest
}
