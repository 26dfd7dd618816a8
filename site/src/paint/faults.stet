// Marks that show where the vine fails to meet itself.
import browser
import math { tau }
import ../rules/borders { Border }
import ../rules/cloths { Side }
import ../rules/corners
import ../rules/sides
import ./pens { Pen, band, points, set_line }

// Marks the loose ends along a side, and at the corner where it starts.
pub fn draw_loose_ends(pen: Pen, border: Border, side: Side) {
  row = border.row(side)
  for i in sides.vine_breaks(row) {
    (before, after) = (row.laid[i - 1], row.laid[i])
    draw_loose_end(pen, points(before.end()), points(before.exit()))
    draw_loose_end(pen, points(after.at), points(after.entry()))
  }

  if border.join(side) != :missed { return }
  crossings = [
    corners.vine_crossing(row.laid),
    corners.vine_crossing(border.row(side.previous()).mirrored()),
  ]
  for crossing in crossings {
    depth = points(crossing else continue) / 3.0
    draw_loose_end(pen, depth, depth)
  }
}

fn draw_loose_end(pen: Pen, along: F64, depth: F64) {
  pen.begin_path()
  pen.arc(along, band - depth, 6.5, 0, tau)
  pen.fill_style = "#ff3b30"
  pen.fill()
  set_line(pen, "white", 2.0)
  pen.stroke()
}
