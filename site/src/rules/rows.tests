import ./samples { sprigs }

fn sprig(at: Int) -> Laid { Laid { block: :sprig, at } }

fn starts(row: Row) -> List<Int> { row.laid.map(it => it.at) }

expect sprigs(12, [1, 4, 8]).gaps() == [1, 1, 1]
expect sprigs(6, [0, 3]).gaps().is_empty()
expect sprigs(12, [1, 4]).stretches().map(it => (it.at, it.length)) == [(0, 1), (4, 0), (7, 5)]
expect Row(9).gaps() == [9]

test "a row refuses blocks that overlap, overhang or are out of order" {
  expect Row.checked(9, [sprig(0), sprig(2)]) is none
  expect Row.checked(9, [sprig(4), sprig(0)]) is none
  expect Row.checked(9, [sprig(each(-1, 7, Int.max_value()))]) is none
}

test "a block pushes its neighbors aside, and only as far as it has to" {
  var row = sprigs(24, [0, 5, 9, 20])
  expect row.lay(Laid { block: :marigold, at: 7 }) == 2
  expect starts(row) == [0, 4, 7, 11, 20]
}

test "a block stops short when its neighbors are packed against the end" {
  var row = sprigs(12, [6, 9])
  expect row.lay(sprig(5)) == 0
  expect starts(row) == [3, 6, 9]
}

test "a block that's wanted beyond an end goes up against it" {
  var row = sprigs(12, [0, 9])
  expect row.lay(sprig(-5)) == 0 and row.lay(sprig(40)) == 3
  expect starts(row) == [0, 3, 6, 9]
}

test "lifting a block and laying it again changes nothing" (wanted: List<(Block, u8)>) {
  var row = Row(30)
  for (block, at) in wanted { _ = row.lay(Laid { block, at: at % 30 }) }
  for index in 0..row.laid.size {
    var again = copy row
    lifted = again.lift(index)
    expect again.lay(lifted) == index and again == row
  }
}
