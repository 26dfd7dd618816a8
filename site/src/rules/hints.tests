import ./helpers { Muddle, muddled }
import ./prints { Print }

fn follow_hints(take bench: Bench) -> Border {
  for _ in 0..40 { bench = hinted(bench) else return bench.border }
  panic("the hints never end")
}

test "hints lead from any muddle to three stars" (stock: Stock, muddle: Muddle) {
  expect Print.of(follow_hints(muddled(stock.cloth(), muddle)))?.stars() == 3
}

test "hints don't turn a clockwise procession around" {
  known = known_border(each(Stock.all))
  cloth = known.cloth
  top = known.row(:top).mirrored()
  finished = follow_hints(Bench(Border.of(cloth, side => if side == :top { top } else { [] })))
  expect finished.row(:top).laid == top and Print.of(finished)?.stars() == 3
}

// Many of these borders still close, and some still earn three stars.
test "a move away from a known border, there's a hint unless it earns three stars" {
  known = known_border(each(Stock.all))
  for side in Side.all {
    for laid in known.row(side).laid {
      chosen = Bench(known).choose_at(side, laid.at)
      for bench in [chosen.flip(), chosen.lift(), chosen.slide(true), chosen.slide(false)] {
        expect (hinted(bench) is none) == (Print.of(bench.border)?.stars() == 3)
      }
    }
  }
}
