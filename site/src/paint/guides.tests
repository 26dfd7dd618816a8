// These read the chalked numerals back from the canvas. Fonts vary, so they go by a digit's loops.
import test_tabs { BrowserTab, TestColor }
import ../helpers { colors_at, on_cloth, open_with }
import ../rules/borders { Border }
import ../rules/cloths { Side }
import ../rules/rows { Laid }
import ../rules/samples { tray }

with test_tabs

// A numeral is sampled on a grid, which has this many points to a unit.
const fineness = 25.0
const grid_width = 50
const grid_height = 36

// A connected part of the grid, which is all chalk or all cloth.
data Patch { is_chalk: Bool, left: Int, right: Int, top: Int, bottom: Int }

fn patches(is_chalked: [Bool]) -> List<Patch> {
  var found = List<Patch>(), seen = Set<Int>()
  for first, is_chalk in is_chalked {
    if seen.has(first) { continue }
    var patch = Patch { is_chalk, left: grid_width, right: 0, top: grid_height, bottom: 0 }
    var waiting: List<(Int, Int)> = [(first % grid_width, first / grid_width)]
    while waiting.pop() is some((x, y)) {
      at = y * grid_width + x
      if not (0 <= x < grid_width) or is_chalked.get(at) != is_chalk or seen.has(at) { continue }
      seen.add(at)
      patch = Patch {
        is_chalk,
        left: min(patch.left, x),
        right: max(patch.right, x),
        top: min(patch.top, y),
        bottom: max(patch.bottom, y),
      }

      waiting.extend([(x - 1, y), (x + 1, y), (x, y - 1), (x, y + 1)])

      // A thin stroke may only touch itself at a corner.
      if is_chalk {
        waiting.extend([(x - 1, y - 1), (x + 1, y - 1), (x - 1, y + 1), (x + 1, y + 1)])
      }
    }

    found.push(patch)
  }

  // Leave out the specks, and the cloth around the numeral.
  found.filter(it => it.bottom - it.top > 2 and it.top > 0).sorted_by(it => it.left)
}

// A digit that has no loop is read as "?".
fn read_digit(digit: Patch, all: [Patch]) -> Text {
  match all.filter(it => not it.is_chalk and digit.left < it.left and it.right < digit.right) {
    [] => "?"
    [hole] if 3 * (hole.bottom - hole.top) > 2 * (digit.bottom - digit.top) => "0"
    [hole] => if hole.top + hole.bottom > digit.top + digit.bottom { "6" } else { "9" }
    else => "8"
  }
}

fn is_dark_green(color: TestColor) -> Bool { color.r < 130 and color.g > color.r + 20 }

// A hairline can pass between two points of the grid, which would leave its loop open.
fn thickened(is_chalked: [Bool]) -> List<Bool> {
  List.filled_by(
    is_chalked.size,
    at => [0, 1, grid_width].any(step => is_chalked.get(at + step) == true),
  )
}

fn read_numeral(tab: BrowserTab, side: Side, along: F64) -> Text {
  (x, y) = on_cloth(tray, side, along, 2.0)
  grid = List.filled_by(
    grid_width * grid_height,
    i => (
      x + F64(i % grid_width - grid_width / 2) / fineness,
      y + F64(i / grid_width - grid_height / 2) / fineness,
    ),
  )
  found = patches(thickened(colors_at(tab, grid).map(is_dark_green)))
  found.filter(it => it.is_chalk).map(digit => read_digit(digit, found)).join("")
}

test "a bare stretch has its length chalked in its middle, upright on every side" {
  set_time_limit(5m)
  tab = open_with(Border.of(tray, side => match side {
    :bottom => [Laid { block: :sprig, at: 10 }, Laid { block: :sprig, at: 21 }]
    :right => [Laid { block: :marigold, at: 9 }]
    :top => [Laid { block: :sprig, at: 9 }, Laid { block: :elephant, at: 18 }]
    // These are in different lanes, since a bridge would be the same color as the chalk.
    :left => [Laid { block: :sprig, at: 5 }, Laid { block: :elephant, at: 9 }]
  }))

  tab.resize(1280, 800, pixel_ratio: 2.0)

  expect [4.5, 17.5].map(along => read_numeral(tab, :right, along)) == ["9", "9"]
  expect [4.5, 15.0, 26.5].map(along => read_numeral(tab, :top, along)) == ["9", "6", "?"]

  // There's no numeral under the mask, or on a gap.
  expect [2.5, 8.5, 18.0].map(along => read_numeral(tab, :left, along)) == ["", "", "8"]

  // The current side's lanes are dotted as darkly as its numerals.
  tab.press("s")
  expect [5.0, 17.0, 27.0].map(along => read_numeral(tab, :bottom, along)) == ["?0", "8", "6"]
}
