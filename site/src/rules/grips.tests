import ./benches { NoRoom }
import ./borders { Border }
import ./cloths { Side, Stock }
import ./samples { Muddle, muddled, offered, tray }

// Each side, with the point of the tray cloth's canvas that's 9.5 units along it and 2 deep.
test "a block from the tray lands on whichever side it's dropped on, with its middle there" {
  (side, x, y) = each(
    (Side.bottom, 10.5, 21.0),
    (Side.right, 29.0, 13.5),
    (Side.top, 21.5, 3.0),
    (Side.left, 3.0, 10.5),
  )
  dropped = from_tray(Bench(Border(tray)), :sprig).dropped(layout.locate(tray, x, y))
  expect dropped.side == side and dropped.row().laid == [Laid { block: :sprig, at: 8 }]
}

fn block_count(bench: Bench) -> Int { Side.all.sum(side => bench.border.row(side).laid.size) }

test "a drop adds one block if it's within two units of the band, and otherwise changes nothing" (
  stock: Stock,
  muddle: Muddle,
  pick: u8,
  quarters_across: u8,
  quarters_down: u8,
) {
  cloth = stock.cloth()
  bench = muddled(cloth, muddle)
  block = offered(cloth, pick)
  spot = layout.locate(cloth, F64(quarters_across) / 4.0 - 4.0, F64(quarters_down) / 4.0 - 4.0)
  grip = from_tray(bench, block)
  if not (-2.0 <= spot.depth <= 6.0) {
    expect grip.dropped(spot) == bench
  } else if block.length > bench.border.row(spot.side).bare() {
    expect grip.dropped(spot) fails NoRoom { .. }
  } else {
    dropped = grip.dropped(spot)
    expect dropped.side == spot.side and block_count(dropped) == block_count(bench) + 1
  }
}
