import ./borders { Border }
import ./samples { offered, red_blocks, red_choices }

test "Undo and Redo reach the same borders, up to the first with a block that has gone" (
  moves: List<u8?>,
  undone: u8,
) {
  red = red_choices([]).cloth("red", 12)
  sprigless = Cloth { ..red, blocks: Set.of(red_blocks.filter(it => it != :sprig)) }

  // A none clears the side.
  var history = History<Bench>.new(), benches: List<Bench> = [Bench(Border(red))]
  for move in moves {
    last = benches[benches.size - 1]
    next = match move {
      some(pick) => last.add(offered(red, pick)) catch _ { continue }
      none => last.clear_side()
    }

    history.record(last)
    benches.push(next)
  }

  var bench = copy benches[benches.size - 1], at = benches.size - 1
  for _ in 0..Int(undone) % benches.size {
    history.undo(edit bench)
    at -= 1
  }

  has_sprig = benches.map(it => it.row().laid.any(laid => laid.block == :sprig))
  expect (bench.on(sprigless) is none) == has_sprig[at]
  var now = bench.on(sprigless) else return
  var carried = carried_over(history, bench, sprigless)
  while carried.undo(edit now) { at -= 1 }
  expect at == 0 or has_sprig[at - 1]
  loop {
    expect now.border.cloth == sprigless and now.row() == benches[at].row()
    expect now.chosen == benches[at].chosen
    if not carried.redo(edit now) { break }
    at += 1
  }

  expect at == benches.size - 1 or has_sprig[at + 1]
}
