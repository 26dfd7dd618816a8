// The proof that the vine is one loop stops at the impressions. These follow it on the canvas.
import test_tabs { BrowserTab, TestColor }
import ../helpers { colors_at, on_cloth, open_with, stamp_and_skip }
import ../rules/borders { Border, known_border }
import ../rules/cloths { Side, Stock }
import ../rules/rows { Laid, Row }
import ../rules/samples { tray }

with test_tabs

// A side's vine at each mark, and in the middle of each gap, except where a flower lies over it.
fn vine_points(row: Row) -> List<(F64, F64)> {
  var found = List<(F64, F64)>()
  for i, laid in row.laid {
    for step in 0..=laid.block.length {
      carved = if laid.is_flipped { laid.block.length - step } else { step }
      if laid.block.figure is :flower(heart, _, reach) and (carved - heart).abs() <= reach {
        continue
      }

      found.push((F64(laid.at + step), F64(laid.block.vine_halves(carved)) / 2.0))
    }

    if row.laid.get(i + 1)?.at == laid.end() + 1 {
      found.push((F64(laid.end()) + 0.5, F64(laid.exit())))
    }
  }

  found
}

fn difference(color: TestColor, dye: Str) -> Int {
  rgb = dye.strip_prefix("#")?.parse_digits(16) else panic("a dye is written in hex")
  (color.r - rgb / 65536).abs() + (color.g - rgb / 256 % 256).abs() + (color.b - rgb % 256).abs()
}

// The points of a side's vine that don't show. Flecks of cloth come through the dye, so a point
// only has to be nearer the vine's color than the cloth's.
fn missing_points(tab: BrowserTab, border: Border, side: Side) -> List<(F64, F64)> {
  colors = dyes_for(border.cloth)
  vine_points(border.row(side)).filter(((along, depth)) => {
    color = colors_at(tab, [on_cloth(border.cloth, side, along, depth)])[0]
    difference(color, colors.vine) >= difference(color, colors.ground)
  })
}

fn printed(border: Border) -> BrowserTab {
  tab = open_with(border)
  stamp_and_skip(tab)
  tab
}

test "the vine is printed all the way around every cloth, and across every gap" {
  set_time_limit(3m)
  border = known_border(each(Stock.all))
  tab = printed(border)
  for side in Side.all {
    for (along, depth) in missing_points(tab, border, side) {
      expect depth > min(along, F64(border.cloth.length(side)) - along)  // It's under a mask.
    }
  }
}

test "a plain vine turns each corner, and none of it is printed under a mask" {
  set_time_limit(2m)

  // Each side is sprigs from end to end, and the short ones have a gap.
  border = Border.of(tray, side => if side.is_long() {
    List.filled_by(10, i => Laid { block: :sprig, at: 3 * i })
  } else {
    [0, 3, 6, 10, 13, 16, 19].map(at => Laid { block: :sprig, at })
  })

  tab = printed(border)
  for side in Side.all {
    end = F64(tray.length(side))
    expect missing_points(tab, border, side).map(point => point.0) == [0.0, 1.0, end - 1.0, end]
  }
}
