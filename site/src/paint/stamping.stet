// A cloth that's being stamped, or has been.
import browser
import math { tau }
import random
import ../art/dyes { dyes_for }
import ../rules/cloths { Cloth }
import ../rules/prints { Impression, Print, finishing_beats, lifting_beats, touchdown }
import ./field
import ./pens {
  Pen, band, between_masks, draw_bridge, draw_carving, draw_line, on_side, points, scoped, set_line,
}
import ./wood

pub fn draw(pen: Pen, print: Print, beat: F64) {
  cloth = print.border.cloth
  impressions = print.impressions()
  stamped = beat - lifting_beats
  for impression in print.stamped_by(beat) { draw_impression(pen, cloth, impression) }

  finished = (stamped - F64(impressions.size)) / finishing_beats
  if finished > 0.0 { field.draw(pen, cloth, finished) }
  draw_flecks(pen, cloth)

  if stamped < 0.0 {
    for impression in impressions {
      draw_fading_block(pen, cloth, impression, -stamped / lifting_beats)
    }
  } else if impressions.get(stamped.floor().to_int_clamped(0, impressions.size)) is some(current) {
    on_side(pen, cloth, current.side, () => {
      draw_paper_masks(pen, points(cloth.length(current.side)))
      wood.draw_stamp(pen, current.laid, (stamped - stamped.floor() - touchdown).abs())
    })
  }
}

fn draw_impression(pen: Pen, cloth: Cloth, impression: Impression) {
  Impression { side, laid, bridge } = impression
  between_masks(pen, cloth, side, () => {
    if bridge is some(stroke) { draw_bridge(pen, stroke, dyes_for(cloth)) }
    draw_carving(pen, laid, dyes_for(cloth))
  })
}

fn draw_fading_block(pen: Pen, cloth: Cloth, impression: Impression, opacity: F64) {
  between_masks(pen, cloth, impression.side, () => {
    pen.global_alpha = opacity
    wood.draw_block(pen, impression.laid)
  })
}

// Dye never takes evenly, so the cloth shows through here and there.
fn draw_flecks(pen: Pen, cloth: Cloth) {
  var chance = random.new(1)
  scoped(pen, () => {
    pen.fill_style = dyes_for(cloth).ground
    pen.global_alpha = 0.4
    for _ in 0..4 * cloth.width * cloth.height {
      (x, y) = (chance.float() * points(cloth.width), chance.float() * points(cloth.height))
      pen.fill_rect(x, y, 0.6 + 2.0 * chance.float(), 0.6 + chance.float())
    }
  })
}

// A folded newspaper lies along the diagonal at each end of the side that's being stamped.
fn draw_paper_masks(pen: Pen, length: F64) {
  for (x, direction) in [(0.0, 1.0), (length, -1.0)] {
    scoped(pen, () => {
      pen.translate(x, band)
      pen.scale(direction, 1)
      pen.rotate(-tau / 8.0)
      pen.fill_style = "#ddd8cb"
      pen.fill_rect(-14, -76, 170, 76)
      set_line(pen, "rgb(50 45 40 / 0.4)", 1.0)
      pen.stroke_rect(-14, -76, 170, 76)
      pen.line_width = 2.5
      pen.set_line_dash([14, 6, 6, 6, 21, 6])
      for row in 1..=8 {
        pen.line_dash_offset = 17 * row
        draw_line(pen, -4.0, -8.5 * F64(row), 146.0, -8.5 * F64(row))
      }
    })
  }
}
