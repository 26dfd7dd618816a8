import ./samples { choices }

fn herd(width: Int, height: Int, gaps: Gaps, blocks: [Block]) -> Int? {
  tailored("mine", choices(width, height, gaps, blocks))?.herd
}

fn nearest(width: Int, height: Int, gaps: Gaps, blocks: [Block]) -> (Int, Int)? {
  nearest_size(choices(width, height, gaps, blocks)).map(size => (size.width, size.height))
}

test "a size has to be two whole numbers within the limits" {
  for (width, height) in [("22", "22"), ("33", "22"), (" 48 ", "48"), ("48", "32")] {
    expect Dimensions.read(width, height) is not none
  }

  for (width, height) in [("22", "21"), ("49", "40"), ("24", "30"), ("34", "22"), ("48", "31")] {
    expect Dimensions.read(width, height) is none
  }

  for text in ["30.5", "", "thirty", "-30", "99999999999999999999"] {
    expect Dimensions.read(text, "22") is none and Dimensions.read("30", text) is none
  }
}

test "the customer asks for the most elephants that there's room for" {
  expect herd(36, 26, 0, [:elephant, :marigold, :tendril, :sprig]) == 12
  expect herd(25, 24, 1, [:calf, :poppy, :lotus, :tendril]) == 7
  expect [(22, 22), (33, 22), (48, 48)].map(((width, height)) => herd(width, height, 2, Block.all))
    == [16, 20, 40]
}

test "an order is taken though its opposite sides can't match" {
  expect herd(29, 22, 0, [:mother, :marigold, :sunflower, :poppy]) == 14
}

test "an order that no border fits is refused, and a size that works is named" {
  expect herd(31, 25, 0, [:mother, :poppy]) is none
  expect nearest(31, 25, 0, [:mother, :poppy]) == (30, 24)
  expect herd(30, 24, 0, [:mother, :poppy]) == 20 and herd(31, 25, 1, [:mother, :poppy]) == 20
}

test "no size works without a flower, an elephant and a vine between them" {
  lists: List<List<Block>> = [
    [:elephant, :tendril, :sprig],
    [:marigold, :sprig],
    [:elephant, :marigold],
    [],
  ]
  blocks = each(lists)
  expect herd(30, 22, 1, blocks) is none and nearest(30, 22, 1, blocks) is none
}

// It goes outward a unit at a time, and puts in a whole order for each size that it comes to.
fn plainly_nearest(wanted: Choices) -> Dimensions? {
  for units in 0..=52 {
    for width in 22..=48 {
      for height in 22..=48 {
        if (width - wanted.size.width).abs() + (height - wanted.size.height).abs() != units {
          continue
        }

        size = Dimensions.of(width, height) else continue
        if tailored("mine", Choices { ..wanted, size }) is not none { return size }
      }
    }
  }

  none
}

test "the size that's named is the first that works, going outward" {
  set_time_limit(3m)

  // Each of these only fits some sizes.
  lists: List<List<Block>> = [
    [:mother, :poppy], [:calf, :lotus], [:elephant, :sunflower], [:trumpeter, :jasmine],
    [:elephant, :marigold, :jasmine], [:calf, :marigold, :curl],
  ]

  (width, height) = each((22, 22), (33, 22), (31, 25), (47, 33), (48, 48))
  wanted = choices(width, height, each(0, 1), each(lists))
  expect nearest_size(wanted) == plainly_nearest(wanted)
}
