import ./rows { Laid }
import ./samples { sprigs }

test "a side may have only as many gaps as are permitted, of one unit each" {
  expect fit(sprigs(6, [0, 3]), 0) == :exact
  expect fit(sprigs(7, [0, 4]), 0) == :short
  expect fit(sprigs(7, each([0, 3], [0, 4], [1, 4])), 1) == :exact
  expect fit(sprigs(8, [1, 5]), 1) == :short
  expect fit(sprigs(8, [1, 5]), 2) == :exact
  expect fit(sprigs(8, each([0, 5], [0, 3], [2, 5])), 2) == :wide_gap
  expect fit(sprigs(8, []), 2) == :short
}

test "the vine can't change lanes between blocks, even across a gap" {
  gap = each(0, 1)
  var row = sprigs(5 + gap, [0])
  expect row.lay(Laid { block: :tendril, at: 3 + gap }) == 1
  expect fit(row, 1) == :exact and bridges(row) == List.filled(gap, Bridge { at: 3, lane: 2 })
  row.flip(1)
  expect fit(row, 1) == :broken_vine and vine_breaks(row) == [1] and bridges(row).is_empty()
}
