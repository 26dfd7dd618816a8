// The whole picture of the cloth.
import browser
import ../art/dyes { dyes_for }
import ../art/shapes { points_per_unit }
import ../rules/borders { Border }
import ../rules/cloths { Cloth, Side }
import ../rules/layout { full_height, full_width, margin }
import ./pens { Pen, between_masks, fresh_pen }
import ./wood

pub fn paint(canvas: HTMLCanvasElement, pixels: F64, border: Border) {
  pen = spread_cloth(canvas, pixels, border.cloth) else return
  for side in Side.all {
    between_masks(pen, border.cloth, side, () => {
      for laid in border.row(side).laid { wood.draw_block(pen, laid) }
    })
  }
}

// Paints the bare cloth, and leaves the pen's origin at the border's top left corner.
fn spread_cloth(canvas: HTMLCanvasElement, pixels: F64, cloth: Cloth) -> Pen? {
  (width, height) = (full_width(cloth) * points_per_unit, full_height(cloth) * points_per_unit)
  pen = try fresh_pen(canvas, pixels, width, height)
  pen.fill_style = dyes_for(cloth).ground
  pen.fill_rect(0, 0, width, height)
  draw_weave(pen, width, height)
  pen.translate(margin * points_per_unit, margin * points_per_unit)
  pen
}

// Handloom cotton has threads of uneven thickness.
fn draw_weave(pen: Pen, width: F64, height: F64) {
  pen.fill_style = "rgb(70 40 10 / 0.045)"
  var at = 0.0
  while at < max(width, height) {
    thickness = 0.9 + 0.6 * (at * at).sin()
    pen.fill_rect(at, 0, thickness, height)
    pen.fill_rect(0, at, width, thickness)
    at += 3.0
  }
}
