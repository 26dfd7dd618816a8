// Hints, which lead a block at a time to the cloth's known border.
import ./benches { Bench }
import ./borders { Border, known_border }
import ./cloths { Side, Stock }
import ./prints { Print }
import ./rows { Laid }

// Lays the next block of the known border, in place of any that are in its way. This is none once
// the border earns three stars, as it does when they've all been laid.
pub fn hinted(bench: Bench) -> Bench? {
  // No hint changes a border that earns three stars.
  claim if Print.of(bench.border) is some(print) and print.stars() == 3 { result is none }

  if Print.of(bench.border)?.stars() == 3 { return none }
  goal = nearer_goal(bench.border)
  for side in bench.side.and_the_rest() {
    if missing(bench.border, goal, side).first() is some(laid) {
      return bench.turned_to(side).lay_over(laid)
    }
  }

  none
}

// The known border works just as well in a mirror, which suits a player whose elephants go
// clockwise.
fn nearer_goal(border: Border) -> Border {
  known = known_border(Stock.from_name(border.cloth.name) else panic("every cloth is in stock"))
  mirrored = Border.of(border.cloth, side => known.row(side).mirrored())
  if distance(border, mirrored) < distance(border, known) { mirrored } else { known }
}

fn distance(border: Border, goal: Border) -> Int {
  Side.all.sum(side => missing(border, goal, side).size)
}

fn missing(border: Border, goal: Border, side: Side) -> List<Laid> {
  goal.row(side).laid
    .filter(wanted => not border.row(side).laid.any(laid => serves_as(laid, wanted)))
}

// Flipping a block makes no difference unless it has an elephant or its vine bends.
fn serves_as(laid: Laid, wanted: Laid) -> Bool {
  is_symmetric = laid.block.elephant_count() == 0 and laid.block.entry == laid.block.exit
  laid == wanted or (is_symmetric and laid.block == wanted.block and laid.at == wanted.at)
}
