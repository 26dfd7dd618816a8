// Drawing carvings on a canvas. Everything in this folder is measured in a carving's points.
import browser
import math { tau }
import ../art/carvings
import ../art/dyes { Dyes }
import ../art/shapes { Motif, Shape, points_per_unit }
import ../rules/blocks { Block, band_depth }
import ../rules/cloths { Cloth, Side }
import ../rules/rows { Laid }
import ../rules/sides { Bridge, gap_length }

pub type Pen = CanvasRenderingContext2D

pub const band = points(band_depth)
const all_carvings: List<List<Motif>> = Block.all.map(carvings.carving)

pub fn points(units: Int) -> F64 { F64(units) * points_per_unit }

// Wipes a canvas and gives it this many pixels across, for a picture of the given size in points.
pub fn fresh_pen(canvas: HTMLCanvasElement, pixels: F64, width: F64, height: F64) -> Pen? {
  canvas.width = pixels.round()
  canvas.height = (pixels * height / width).round()
  pen = try canvas.get_context("2d")
  pen.scale(pixels / width, pixels / width)
  pen.line_join = :round
  pen.line_cap = :round
  pen
}

// Puts the pen back as it was once the drawing is done.
pub fn scoped(pen: Pen, draw: fn()) {
  pen.save()
  draw()
  pen.restore()
}

// Turns the cloth so that any side can be drawn as if it were the bottom one.
pub fn on_side(pen: Pen, cloth: Cloth, side: Side, draw: fn()) {
  x = if side is :right | :top { cloth.width } else { 0 }
  y = if side is :bottom | :right { cloth.height } else { 0 }
  scoped(pen, () => {
    pen.translate(points(x), points(y))
    pen.rotate(-F64(Int(side)) * tau / 4.0)
    pen.translate(0, -band)
    draw()
  })
}

// The same, with both of the side's corners masked along their diagonals.
pub fn between_masks(pen: Pen, cloth: Cloth, side: Side, draw: fn()) {
  length = points(cloth.length(side))
  on_side(pen, cloth, side, () => {
    pen.begin_path()
    pen.move_to(-band, 2.0 * band)
    pen.line_to(2.0 * band, -band)
    pen.line_to(length - 2.0 * band, -band)
    pen.line_to(length + band, 2.0 * band)
    pen.clip()
    draw()
  })
}

pub fn draw_carving(pen: Pen, laid: Laid, colors: Dyes) {
  scoped(pen, () => {
    pen.translate(points(if laid.is_flipped { laid.end() } else { laid.at }), 0)
    if laid.is_flipped { pen.scale(-1, 1) }
    for motif in all_carvings[Int(laid.block)] { draw_motif(pen, motif, colors) }
  })
}

pub fn draw_bridge(pen: Pen, bridge: Bridge, colors: Dyes) {
  y = band - points(bridge.lane)
  set_line(pen, colors.vine, carvings.vine_width)
  draw_line(pen, points(bridge.at), y, points(bridge.at + gap_length), y)
}

pub fn draw_motif(pen: Pen, motif: Motif, colors: Dyes) {
  scoped(pen, () => {
    pen.translate(motif.x, motif.y)
    pen.rotate(motif.degrees * tau / 360.0)
    pen.scale(motif.scale, motif.scale)
    for shape in motif.shapes { draw_shape(pen, shape, colors, 1.2 / motif.scale) }
  })
}

fn draw_shape(pen: Pen, shape: Shape, colors: Dyes, outline_width: F64) {
  path = Path2D(shape.path)
  if shape.style is :line(width) {
    set_line(pen, colors.color(shape.ink), width)
  } else {
    pen.fill_style = colors.color(shape.ink)
    pen.fill(path)
    set_line(pen, colors.outline, outline_width)
  }

  if shape.style != :flat { pen.stroke(path) }
}

pub fn set_line(pen: Pen, color: Str, width: F64) {
  pen.stroke_style = color
  pen.line_width = width
}

pub fn draw_line(pen: Pen, from_x: F64, from_y: F64, to_x: F64, to_y: F64) {
  pen.begin_path()
  pen.move_to(from_x, from_y)
  pen.line_to(to_x, to_y)
  pen.stroke()
}
