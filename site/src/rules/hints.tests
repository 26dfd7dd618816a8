import ./blocks { Block }
import ./borders { known_border }
import ./cloths { Gaps, Stock }
import ./orders { Choices, Dimensions }
import ./prints { Print }
import ./samples { Muddle, lesser_border, muddled, own_border, palace_but_one, still_lying }

fn follow_hints(take bench: Bench) -> Border {
  for _ in 0..=4 * 24 { bench = hinted(bench) else return bench.border }
  panic("the hints never end")
}

test "hints lead from any muddle to three stars" (stock: Stock, muddle: Muddle) {
  expect Print.of(follow_hints(muddled(stock.cloth(), muddle)))?.stars() == 3
}

test "hints don't turn a clockwise procession around" {
  known = known_border(each(Stock.all))
  cloth = known.cloth
  top = known.row(:top).mirrored()
  finished = follow_hints(Bench(Border.of(cloth, side => if side == :top { top } else { [] })))
  expect finished.row(:top).laid == top and Print.of(finished)?.stars() == 3
}

// Many of these borders still close, and some still earn three stars.
test "a move away from a known border, there's a hint unless it earns three stars" {
  known = known_border(each(Stock.all))
  for side in Side.all {
    for laid in known.row(side).laid {
      chosen = Bench(known).choose_at(side, laid.at)
      for bench in [chosen.flip(), chosen.lift(), chosen.slide(true), chosen.slide(false)] {
        expect (hinted(bench) is none) == (Print.of(bench.border)?.stars() == 3)
      }
    }
  }
}

fn mirror_image(border: Border) -> Border {
  Border.of(border.cloth, side => {
    border.row(if side.is_long() { side } else { side.opposite() }).mirrored()
  })
}

test "one hint finishes the palace cloth when it's a poppy short, whichever way it marches" {
  border = each(palace_but_one(), mirror_image(palace_but_one()))
  after = hinted(Bench(border)) else panic("there's no hint")
  expect after.side == :bottom and after.chosen_block()?.block == Block.poppy
  expect after.lift().border == border and Print.of(after.border)?.stars() == 3
}

test "five hints mend a side that has no elephants, and never touch the others" {
  var bench = Bench(lesser_border()).turned_to(each(Side.all))
  for _ in 0..5 {
    bench = hinted(bench) else panic("there's no hint")
    expect Side.all.all(it => it == :bottom or bench.border.row(it) == own_border().row(it))
  }

  expect bench.border == own_border()
}

// The muddle only serves to find one of the cloth's many three-star borders.
test "a hint takes nothing from a border that only lacks some blocks" (
  stock: Stock,
  muddle: Muddle,
  lifts: List<(Side, u8)>,
) {
  var bench = Bench(goal(muddled(stock.cloth(), muddle).border))
  for (side, unit) in lifts { bench = bench.choose_at(side, Int(unit) % 44).lift() }
  if hinted(bench) is some(after) { expect after.lift().border == bench.border }
}

test "each hint brings a border a block nearer to three stars" (stock: Stock, muddle: Muddle) {
  before = muddled(stock.cloth(), muddle)
  if hinted(before) is some(after) {
    expect still_lying(after.border, goal(after.border))
      == still_lying(before.border, goal(before.border)) + 1
  }
}

test "hints lead to three stars on any cloth that's made to measure" (
  size: Dimensions,
  gaps: Gaps,
  left_out: List<Block>,
  muddle: Muddle,
) {
  set_time_limit(3m)
  blocks = Set.of(Block.all.filter(it => not left_out.has(it)))
  cloth = orders.tailored("mine", Choices { size, gaps, blocks, colors: :tray }) else return
  expect Print.of(follow_hints(muddled(cloth, muddle)))?.stars() == 3
}
