import ./samples { tray }

test "each known border closes, using only the blocks that are set out" {
  border = known_border(each(Stock.all))
  cloth = border.cloth
  expect border.closes() and not Border(cloth).closes()
  for side in Side.all {
    expect border.row(side).laid.all(it => cloth.offered().has(it.block))
  }
}

test "lifting any one block opens a border" {
  known = known_border(each(Stock.all))
  side = each(Side.all)
  for index in 0..known.row(side).laid.size {
    var border = copy known, row = copy known.row(side)
    _ = row.lift(index)
    border.set_row(side, row)
    expect not border.closes()
  }
}

test "sides that add up don't close while the vines miss at a corner" {
  var border = known_border(:tray)
  side = each(Side.all)
  var row = copy border.row(side)
  last = row.lift(row.laid.size - 1)
  _ = row.lay(Laid { block: :tendril, at: last.at })
  _ = row.lay(Laid { block: :tendril, at: last.at + 2, is_flipped: true })
  border.set_row(side, row)
  expect Side.all.all(it => border.fit(it) == :exact) and not border.closes()
  expect Side.all.filter(it => border.join(it) == :missed) == [side.next()]
}

test "a rosette is a rosette at either end of a side, even beside a break in the vine" {
  laid = [Laid { block: :poppy, at: 0 }, Laid { block: :curl, at: 2 }]
  border = Border.of(
    Stock.festival.cloth(),
    side => laid + laid.reversed().map(it => it.mirrored(Stock.festival.cloth().length(side))),
  )
  expect Side.all.all(side => border.join(side) == :rosette)
}

test "an elephant at one end of a side is judged by that corner alone" {
  (side, start, end) = each(
    (Side.bottom, "bottom left", "bottom right"),
    (Side.right, "bottom right", "top right"),
    (Side.top, "top right", "top left"),
    (Side.left, "top left", "bottom left"),
  )
  (at, corner) = each((0, start), (tray.length(side) - 5, end))
  border = Border.of(tray, it => if it == side { [Laid { block: :elephant, at }] } else { [] })
  expect Side.all.filter(it => border.join(it) == :half).map(it => it.corner) == [corner]
}
