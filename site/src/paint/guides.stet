// The chalk marks that help a player to lay out a side.
import browser
import math { tau }
import ../art/dyes { dyes_for }
import ../rules/cloths { Cloth, Side }
import ../rules/measures { measured }
import ../rules/rows { Row }
import ./pens { Pen, band, draw_line, points, scoped, set_line }

// Marks out the band, the vine's three lanes and a ruler along the hem.
pub fn draw_chalk(pen: Pen, cloth: Cloth, side: Side, is_current: Bool) {
  length = cloth.length(side)
  chalk = dyes_for(cloth).vine
  scoped(pen, () => {
    pen.fill_style = chalk
    pen.global_alpha = if is_current { 0.22 } else { 0.06 }
    pen.fill_rect(-band, 0, points(length) + 2.0 * band, 2.0 * band)

    pen.global_alpha = if is_current { 0.85 } else { 0.4 }
    set_line(pen, chalk, 1.0)
    pen.stroke_rect(0, 0, points(length), band)
    for mark in 0..=length {
      draw_line(
        pen,
        points(mark),
        band,
        points(mark),
        band + (if mark % 5 == 0 { 15.0 } else { 7.0 }),
      )
    }

    pen.set_line_dash([0.5, 5.75])
    for lane in 1..=3 {
      draw_line(pen, 0.0, points(lane), points(length), points(lane))
    }
  })
}

// Writes the length of each bare stretch on it, to save counting.
pub fn draw_measures(pen: Pen, cloth: Cloth, side: Side, row: Row) {
  // Each stretch that's measured gets its own length, in its own middle, and nothing else is
  // written.
  claim before draw_numeral(_, _, halves, numeral) {
    any stretch in measured(row) {
      numeral == "{stretch.length}" and halves == 2 * stretch.at + stretch.length
    }
  }

  claim every stretch in measured(row) {
    draw_numeral(halves: 2 * stretch.at + stretch.length) called
  }

  pen.font = "italic 30px Georgia, serif"
  pen.text_align = :center
  pen.text_baseline = :middle
  pen.fill_style = dyes_for(cloth).vine
  for stretch in measured(row) {
    draw_numeral(pen, side, 2 * stretch.at + stretch.length, "{stretch.length}")
  }
}

// It's centered this many half units along the side.
fn draw_numeral(pen: Pen, side: Side, halves: Int, numeral: Str) {
  scoped(pen, () => {
    pen.translate(points(halves) / 2.0, band / 2.0)
    pen.rotate(F64(Int(side)) * tau / 4.0)
    pen.fill_text(numeral, 0, 0)
  })
}

// The edge of the mask, at the corner where a side starts.
pub fn draw_diagonal(pen: Pen) {
  scoped(pen, () => {
    pen.set_line_dash([5, 5])
    set_line(pen, "rgb(255 255 255 / 0.75)", 1.2)
    draw_line(pen, 0.0, band, band, 0.0)
    pen.line_dash_offset = 5
    set_line(pen, "rgb(0 0 0 / 0.5)", 1.2)
    draw_line(pen, 0.0, band, band, 0.0)
  })
}
