// Cloths that are made to measure: which orders can be taken, and what the customer then asks for.
import json { Json }
import ./blocks { Block }
import ./borders { Border }
import ./cloths { Cloth, Count, Gaps, Length, Stock, longest_side, shortest_side }
import ./prints
import ./searches { Atlas }

pub data Dimensions { width: Length, height: Length } where is_in_proportion(width, height)

fn is_in_proportion(width: Length, height: Length) -> Bool {
  height <= width and 2 * width <= 3 * height
}

// This is none for a size that isn't allowed.
pub fn Dimensions.of(width: Int, height: Int) -> Dimensions? {
  claim (result is not none) == (22 <= height <= width <= 48 and 2 * width <= 3 * height)
  claim if result is some(size) { size.width == width and size.height == height }

  (across, down) = (try Length.of(width), try Length.of(height))
  if is_in_proportion(across, down) { Dimensions { width: across, height: down } } else { none }
}

// The same, from what was typed.
pub fn Dimensions.read(width: Str, height: Str) -> Dimensions? {
  Dimensions.of(try width.trim().to_int(), try height.trim().to_int())
}

pub data Choices { size: Dimensions, gaps: Gaps, blocks: Set<Block>, colors: Stock }
Choices is Json

pub fn Choices.cloth(self, name: Str, herd: Count) -> Cloth {
  Cloth {
    name,
    label: "My cloth",
    width: @size.width,
    height: @size.height,
    gaps: @gaps,
    blocks: @blocks,
    colors: @colors,
    herd,
  }
}

pub fn Choices.describe(self, cloth: Cloth) -> Bool { @cloth(cloth.name, cloth.herd) == cloth }

// The cloth that fills an order. This is none unless a border closes with four rosettes and an
// elephant.
pub fn tailored(name: Str, choices: Choices) -> Cloth? {
  claim (result is not none) == can_be_filled(choices)
  claim if result is some(cloth) {
    cloth.name == name and choices.describe(cloth) and prints.can_earn_three_stars(cloth)
  }

  // The customer asks for as many elephants as any such border has.
  claim every border: Border {
    if fills(border, choices) and result is some(cloth) {
      prints.longest_procession(border) <= cloth.herd
    }
  }

  finest = try searches.finest(Border(choices.cloth(name, 0)))
  herd = prints.procession(finest)
  if herd == 0 { return none }
  cloth = choices.cloth(name, herd)
  answer = finest.on(cloth)
  if not prints.earns_three_stars(answer) { panic("the cloth asks for just what that border has") }
  cloth
}

pub spec fn can_be_filled(choices: Choices) -> Bool {
  any border: Border { fills(border, choices) }
}

// It has the order's size, gaps and blocks, and closes with four rosettes and an elephant.
pub spec fn fills(border: Border, choices: Choices) -> Bool {
  border.cloth.width == choices.size.width
    and border.cloth.height == choices.size.height
    and searches.has_supplies(border.cloth, choices.gaps, choices.blocks)
    and searches.is_fine(border)
    and prints.longest_procession(border) > 0
}

// The nearest size that works with the same blocks and gaps, if any does.
pub fn nearest_size(choices: Choices) -> Dimensions? {
  claim if result is some(size) { can_be_filled(Choices { ..choices, size }) }
  claim every size: Dimensions {
    if can_be_filled(Choices { ..choices, size }) {
      result is some(nearest) and nearest.rank(choices.size) <= size.rank(choices.size)
    }
  }

  atlas = Atlas(choices.gaps, choices.blocks)
  workable = allowed_sizes().filter(size => atlas.has_room_for_an_elephant(size.width, size.height))
  prove every size: Dimensions {
    if can_be_filled(Choices { ..choices, size }) { workable.has(size) }
  } by {
    prove any border: Border {
      atlas.covers(border, size.width, size.height) and prints.longest_procession(border) > 0
    }

    prove atlas.has_room_for_an_elephant(size.width, size.height)
  }

  nearest = try workable.min_by(size => size.rank(choices.size))
  if tailored("", Choices { ..choices, size: nearest }) is none { panic("the atlas has a border") }
  nearest
}

fn allowed_sizes() -> List<Dimensions> {
  claim every size: Dimensions { result.has(size) }

  var sizes = List<Dimensions>()
  for width in shortest_side..longest_side + 1 {
    for height in shortest_side..longest_side + 1 {
      invariant every size: Dimensions {
        if size.width < width or (size.width == width and size.height < height) { sizes.has(size) }
      }

      sizes.push(Dimensions.of(width, height) else continue)
    }
  }

  sizes
}

// The fewest units changed come first, and then the smaller width, and the smaller height.
fn Dimensions.rank(self, wanted: Dimensions) -> (Int, Int, Int) {
  ((@width - wanted.width).abs() + (@height - wanted.height).abs(), @width, @height)
}
