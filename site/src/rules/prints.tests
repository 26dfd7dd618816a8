import ./borders { known_border }
import ./samples { print_of, tray }

test "each known border earns all three stars, and a bare cloth can't be printed" {
  stock = each(Stock.all)
  expect Print.of(known_border(stock))?.stars() == 3
  expect procession(known_border(stock)) == stock.herd
  expect Print.of(Border(stock.cloth())) is none
}

test "an elephant that faces the other way leaves the procession" {
  var border = known_border(:tray), row = copy border.row(:top)
  row.flip(2)
  border.set_row(:top, row)
  expect procession(border) == 9 and Print.of(border)?.stars() == 2
}

test "an elephant that's cut at either end of a side isn't in the procession" {
  border = Border.of(tray, side => if side == :top {
    List.filled_by(6, i => Laid { block: :elephant, at: 5 * i })
  } else {
    []
  })

  expect procession(border) == 4
}

test "a ragged corner passes, but costs a star" {
  var border = known_border(:tray), row = copy border.row(:top)
  _ = row.lift(0)
  _ = row.lay(Laid { block: :sprig, at: 1 })
  border.set_row(:top, row)
  expect rosettes(border) == 3 and Print.of(border)?.stars() == 2
}

test "the blocks are stamped in order, a side at a time" {
  print = print_of(known_border(:tray))
  stamped = print.impressions().map(it => "{it.side.name} {it.laid.at}")
  expect stamped.size == 28
  expect stamped[6..10].join(", ") == "bottom 23, bottom 26, right 0, right 4"
}

test "on every cloth, a block leaves its mark just as it touches down" {
  print = print_of(known_border(each(Stock.all)))
  all = print.impressions()
  for i in 0..all.size {
    expect print.stamped_by(4.39 + F64(i)) == all[..i]
    expect print.stamped_by(4.41 + F64(i)) == all[..i + 1]
  }

  expect print.stamped_by(0.0).is_empty() and print.stamped_by(print.last_beat()) == all
}
