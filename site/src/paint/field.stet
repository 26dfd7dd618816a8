// The stripes, sprigs and medallion that finish a cloth once its border is stamped.
import browser
import math { tau }
import ../art/dyes { Dyes, dyes_for }
import ../art/plants
import ../art/shapes { Motif }
import ../rules/cloths { Cloth, Side }
import ./pens { Pen, band, between_masks, draw_motif, points, scoped }

const sprig_spacing = 40.0
const medallion_radius = 128.0
const sprig = Motif { shapes: plants.bud(), y: 16.0, scale: 0.72 }
const medallion_bud = Motif { shapes: plants.bud(), y: -58.0, scale: 1.1 }
const medallion_leaf = Motif { shapes: plants.leaf(), y: -84.0, scale: 0.7 }

const medallion_heart: List<Motif> = [
  Motif { shapes: plants.sunflower(), scale: 1.55 },
  Motif { shapes: plants.marigold(), scale: 0.85 },
]

// As `share` goes from 0 to 1, the printing spreads outward from the middle.
pub fn draw(pen: Pen, cloth: Cloth, share: F64) {
  colors = dyes_for(cloth)
  (half_width, half_height) = (points(cloth.width) / 2.0, points(cloth.height) / 2.0)
  scoped(pen, () => {
    pen.translate(half_width, half_height)
    draw_medallion(pen, colors)
    draw_sprigs(pen, half_width - band - 42.0, half_height - band - 44.0, share, colors)
  })

  for side in Side.all {
    between_masks(pen, cloth, side, () => {
      pen.global_alpha = share
      draw_stripe(pen, cloth.length(side), band + 3.0, 1.0, colors)
      draw_stripe(pen, cloth.length(side), -3.0, -1.0, colors)
    })
  }
}

// A line with a row of teeth, which point down the canvas if `outward` is positive.
fn draw_stripe(pen: Pen, length: Int, y: F64, outward: F64, colors: Dyes) {
  pen.fill_style = colors.hide
  pen.fill_rect(-band, y, points(length) + 2.0 * band, 3.0 * outward)
  pen.fill_style = colors.bold
  pen.begin_path()
  for corner in 0..=4 * length {
    pen.line_to(points(corner) / 4.0, y + outward * (if corner % 2 == 0 { 5.0 } else { 16.0 }))
  }

  pen.fill()
}

fn draw_medallion(pen: Pen, colors: Dyes) {
  scoped(pen, () => {
    for _ in 0..12 {
      draw_motif(pen, medallion_bud, colors)
      pen.rotate(tau / 24.0)
      draw_motif(pen, medallion_leaf, colors)
      pen.rotate(tau / 24.0)
    }
  })

  for motif in medallion_heart { draw_motif(pen, motif, colors) }
}

// Sprigs go on alternate points of a grid, which reaches this far each way from the middle.
fn draw_sprigs(pen: Pen, reach_x: F64, reach_y: F64, share: F64, colors: Dyes) {
  columns = (reach_x / sprig_spacing).round().to_int_clamped(1, 99)
  rows = (reach_y / sprig_spacing).round().to_int_clamped(1, 99)
  for row in -rows..=rows {
    for column in -columns..=columns {
      (x, y) = (reach_x * F64(column) / F64(columns), reach_y * F64(row) / F64(rows))
      is_reached = medallion_radius < x.hypot(y) < share * reach_x.hypot(reach_y) + 1.0
      if is_reached and (row + rows + column + columns) % 2 == 0 {
        scoped(pen, () => {
          pen.translate(x, y)
          draw_motif(pen, sprig, colors)
        })
      }
    }
  }
}
