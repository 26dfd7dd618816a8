fn plain(block: Block, at: Int) -> Laid { Laid { block, at } }

fn flipped(block: Block, at: Int) -> Laid { Laid { block, at, is_flipped: true } }

test "the way that two cut elephants face decides what they become" {
  expect join([plain(:elephant, 0)], [plain(:elephant, 0)]) == :two_headed
  expect join([flipped(:elephant, 0)], [flipped(:elephant, 0)]) == :two_tailed
  expect join([plain(:elephant, 0)], [flipped(:elephant, 0)]) == :bent
  expect join([plain(:elephant, 0)], []) == :half
  expect join([plain(:poppy, 0)], [plain(:elephant, 0)]) == :half
}

test "an elephant is cut even when another block is nearer the corner" {
  expect join([plain(:poppy, 0), plain(:elephant, 2)], [plain(:poppy, 0)]) == :half
  expect join([plain(:poppy, 0), plain(:elephant, 3)], [plain(:poppy, 0)]) == :rosette
}

test "a calf can duck under a diagonal that would cut its mother" {
  expect join([plain(:poppy, 0), plain(:mother, 2)], [plain(:poppy, 0)]) == :rosette
  expect join([plain(:poppy, 0), flipped(:mother, 2)], [plain(:poppy, 0)]) == :half
}

test "a rosette is two halves of the same flower" {
  expect join([plain(:marigold, 0)], [flipped(:marigold, 0)]) == :rosette
  expect join([plain(:lotus, 0)], [flipped(:lotus, 1)]) == :rosette
  expect join([plain(:marigold, 0)], [plain(:sunflower, 0)]) == :ragged
  expect join([plain(:marigold, 1)], [plain(:marigold, 1)]) == :ragged
  expect join([plain(:sprig, 0)], [plain(:marigold, 0)]) == :ragged
  expect join([plain(:sprig, 0), plain(:marigold, 3)], [plain(:sprig, 0)]) == :plain
}

test "the vines have to reach the diagonal at the same depth" {
  expect join([plain(:sprig, 0)], []) == :unfinished
  expect join([plain(:sprig, 3)], [plain(:sprig, 0)]) == :unfinished
  expect join([plain(:sprig, 0)], [plain(:poppy, 0)]) == :missed

  // Both of these start in the middle lane, but the tendril has left it by the diagonal.
  expect join([plain(:sprig, 0)], [plain(:tendril, 0)]) == :missed
  expect join([plain(:tendril, 0)], [plain(:tendril, 0)]) == :plain
}

expect [0, 1, 2, 3].map(at => crossing(plain(:tendril, at))) == [4, 5, 6, none]
expect [0, 1, 2].map(at => crossing(flipped(:tendril, at))) == [6, 3, none]
expect crossing(plain(:lotus, 0)) == 9

test "a corner is the same from either side" (
  one: List<(Block, u8, Bool)>,
  other: List<(Block, u8, Bool)>,
) {
  here = one.map(((block, at, is_flipped)) => Laid { block, at: at % 5, is_flipped })
  there = other.map(((block, at, is_flipped)) => Laid { block, at: at % 5, is_flipped })
  expect join(here, there) == join(there, here)
}
