// The wooden blocks themselves.
import browser
import ../art/dyes { Dyes }
import ../rules/rows { Laid }
import ./pens { Pen, band, draw_carving, points, set_line }

// A block that's lying with its carved face up.
pub fn draw_block(pen: Pen, laid: Laid) {
  draw_plank(pen, laid)
  draw_carving(pen, laid, :wood)
}

pub fn draw_highlight(pen: Pen, laid: Laid) {
  trace_block(pen, laid)
  set_line(pen, Dyes.wood.outline, 6.5)
  pen.stroke()
  set_line(pen, "#ffd257", 3.5)
  pen.stroke()
}

fn trace_block(pen: Pen, laid: Laid) {
  pen.begin_path()
  pen.round_rect(points(laid.at) + 0.6, 0.6, points(laid.block.length) - 1.2, band - 1.2, 5)
}

fn draw_plank(pen: Pen, laid: Laid) {
  trace_block(pen, laid)
  pen.fill_style = Dyes.wood.ground
  pen.fill()
  set_line(pen, Dyes.wood.outline, 1.5)
  pen.stroke()

  (left, right) = (points(laid.at) + 3.0, points(laid.end()) - 3.0)
  set_line(pen, "rgb(40 20 5 / 0.16)", 1.2)
  pen.begin_path()
  for grain in 1..11 {
    y = F64(grain) * 9.0
    wave = 5.0 * F64(grain + 3 * Int(laid.block)).sin()
    pen.move_to(left, y)
    pen.bezier_curve_to(left + 20.0, y + wave, right - 20.0, y - wave, right, y)
  }

  pen.stroke()
}
