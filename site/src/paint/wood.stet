// The wooden blocks themselves.
import browser
import ../art/dyes { Dyes }
import ../rules/rows { Laid }
import ./pens { Pen, band, draw_carving, points, scoped, set_line }

// A block that's lying with its carved face up.
pub fn draw_block(pen: Pen, laid: Laid) {
  draw_plank(pen, laid)
  draw_carving(pen, laid, :wood)
}

// A block that's held face down by its handle, where a height of 0 is on the cloth.
pub fn draw_stamp(pen: Pen, laid: Laid, height: F64) {
  width = points(laid.block.length)
  scoped(pen, () => {
    pen.translate(-14.0 * height, -34.0 * height)
    pen.fill_style = "rgb(0 0 0 / 0.25)"
    pen.fill_rect(points(laid.at) + 2.0 + 16.0 * height, 3.0 + 36.0 * height, width, band)
    draw_plank(pen, laid)
    pen.begin_path()
    pen.round_rect(points(laid.at) + 0.2 * width, 0.37 * band, 0.6 * width, 0.26 * band, 12)
    pen.fill_style = "#a9743f"
    pen.fill()
    set_line(pen, Dyes.wood.outline, 2.5)
    pen.stroke()
  })
}

pub fn draw_highlight(pen: Pen, laid: Laid) {
  trace_block(pen, laid)
  set_line(pen, Dyes.wood.outline, 6.5)
  pen.stroke()
  set_line(pen, "#ffd257", 3.5)
  pen.stroke()
}

fn trace_block(pen: Pen, laid: Laid) {
  pen.begin_path()
  pen.round_rect(points(laid.at) + 0.6, 0.6, points(laid.block.length) - 1.2, band - 1.2, 5)
}

fn draw_plank(pen: Pen, laid: Laid) {
  trace_block(pen, laid)
  pen.fill_style = Dyes.wood.ground
  pen.fill()
  set_line(pen, Dyes.wood.outline, 1.5)
  pen.stroke()

  (left, right) = (points(laid.at) + 3.0, points(laid.end()) - 3.0)
  set_line(pen, "rgb(40 20 5 / 0.16)", 1.2)
  pen.begin_path()
  for grain in 1..11 {
    y = F64(grain) * 9.0
    wave = 5.0 * F64(grain + 3 * Int(laid.block)).sin()
    pen.move_to(left, y)
    pen.bezier_curve_to(left + 20.0, y + wave, right - 20.0, y - wave, right, y)
  }

  pen.stroke()
}
