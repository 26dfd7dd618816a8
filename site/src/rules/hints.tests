import ./cloths { Cloth }
import ./helpers { offered }
import ./prints { Print }

fn follow_hints(take bench: Bench) -> Border {
  for _ in 0..40 { bench = hinted(bench) else return bench.border }
  panic("the hints never end")
}

test "hints lead from any muddle to three stars" (
  cloth: Cloth,
  muddle: List<(Side, u8, u8, Bool)>,
) {
  var bench = Bench(Border(cloth))
  for (side, pick, at, is_flipped) in muddle {
    block = offered(cloth, pick)
    bench = bench.turned_to(side).lay(Laid { block, at: at % 44, is_flipped }) catch _ { continue }
  }

  expect Print.of(follow_hints(bench))?.stars() == 3
}

test "hints don't turn a clockwise procession around" {
  cloth = each(Cloth.all)
  top = known_border(cloth).row(:top).mirrored()
  finished = follow_hints(Bench(Border.of(cloth, side => if side == :top { top } else { [] })))
  expect finished.row(:top).laid == top and Print.of(finished)?.stars() == 3
}
