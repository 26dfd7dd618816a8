// Cloths that are made to measure: which orders can be taken, and what the customer then asks for.
import json { Json }
import ./blocks { Block }
import ./borders { Border }
import ./cloths { Cloth, Count, Gaps, Length, Stock, longest_side, shortest_side }
import ./prints
import ./searches { Atlas }

pub data Dimensions { width: Length, height: Length } where is_in_proportion(width, height)

fn is_in_proportion(width: Length, height: Length) -> Bool {
  height <= width and 2 * width <= 3 * height
}

// This is none for a size that isn't allowed.
pub fn Dimensions.of(width: Int, height: Int) -> Dimensions? {
  claim (result is not none) == (22 <= height <= width <= 48 and 2 * width <= 3 * height)
  claim if result is some(size) { size.width == width and size.height == height }

  (across, down) = (try Length.of(width), try Length.of(height))
  if is_in_proportion(across, down) { Dimensions { width: across, height: down } } else { none }
}

// The same, from what was typed.
pub fn Dimensions.read(width: Str, height: Str) -> Dimensions? {
  Dimensions.of(try width.trim().to_int(), try height.trim().to_int())
}

pub data Choices { size: Dimensions, gaps: Gaps, blocks: Set<Block>, colors: Stock }
Choices is Json

pub fn Choices.cloth(self, name: Str, herd: Count) -> Cloth {
  Cloth {
    name,
    label: "My cloth",
    width: @size.width,
    height: @size.height,
    gaps: @gaps,
    blocks: @blocks,
    colors: @colors,
    herd,
  }
}

pub fn Choices.describe(self, cloth: Cloth) -> Bool { @cloth(cloth.name, cloth.herd) == cloth }

// The cloth that fills an order. This is none unless a border closes with four rosettes and an
// elephant.
pub fn tailored(name: Str, choices: Choices) -> Cloth? {
  finest = try searches.finest(Border(choices.cloth(name, 0)))
  herd = prints.procession(finest)
  if herd == 0 { none } else { choices.cloth(name, herd) }
}

// The nearest size that works with the same blocks and gaps, if any does.
pub fn nearest_size(choices: Choices) -> Dimensions? {
  atlas = Atlas(choices.gaps, choices.blocks)
  var workable = List<Dimensions>()
  for width in shortest_side..=longest_side {
    for height in shortest_side..=longest_side {
      size = Dimensions.of(width, height) else continue
      if atlas.has_room_for_an_elephant(size.width, size.height) { workable.push(size) }
    }
  }

  workable.min_by(size => (size.units_from(choices.size), size.width, size.height))
}

fn Dimensions.units_from(self, other: Dimensions) -> Int {
  (@width - other.width).abs() + (@height - other.height).abs()
}
