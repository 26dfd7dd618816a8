// Whole pictures: the cloth, a block, a scrap of border or a corner.
import browser
import ../art/dyes { dyes_for, dyes_of }
import ../art/shapes { points_per_unit }
import ../rules/benches { Bench }
import ../rules/blocks { Block }
import ../rules/cloths { Cloth, Side, Stock }
import ../rules/layout { full_height, full_width, margin }
import ../rules/prints { Print }
import ../rules/rows { Laid, total_length }
import ../rules/sides
import ./faults
import ./guides
import ./pens { Pen, band, between_masks, draw_bridge, draw_carving, fresh_pen, on_side, points }
import ./stamping
import ./wood

// All that a picture shows. A whole cloth is painted this many `pixels` across.
pub type Scene =
  | bench(Bench, pixels: F64)
  | print(Print, beat: F64, pixels: F64)
  | block(Block)
  | colors(Stock)
  | corner(List<Laid>, List<Laid>)

pub fn paint(canvas: HTMLCanvasElement, scene: Scene) {
  match scene {
    :bench(bench, pixels) => paint_bench(canvas, pixels, bench)
    :print(print, beat, pixels) => paint_print(canvas, pixels, print, beat)
    :block(block) => paint_block(canvas, block)
    :colors(stock) => paint_colors(canvas, stock)
    :corner(one, other) => paint_corner(canvas, one, other)
  }
}

fn paint_bench(canvas: HTMLCanvasElement, pixels: F64, bench: Bench) {
  cloth = bench.border.cloth
  pen = spread_cloth(canvas, pixels, cloth) else return
  for side in Side.all {
    between_masks(pen, cloth, side, () => draw_side(pen, bench, side))
  }

  // The outline isn't masked, so it shows how much of the block is lost.
  if bench.chosen_block() is some(laid) {
    on_side(pen, cloth, bench.side, () => wood.draw_highlight(pen, laid))
  }

  for side in Side.all {
    on_side(pen, cloth, side, () => {
      guides.draw_diagonal(pen)
      faults.draw_loose_ends(pen, bench.border, side)
    })
  }
}

fn draw_side(pen: Pen, bench: Bench, side: Side) {
  cloth = bench.border.cloth
  row = bench.border.row(side)
  guides.draw_chalk(pen, cloth, side, side == bench.side)
  guides.draw_measures(pen, cloth, side, row)
  for i, bridge in sides.bridges(row) {
    if i < cloth.gaps { draw_bridge(pen, bridge, dyes_for(cloth)) }
  }

  for laid in row.laid { wood.draw_block(pen, laid) }
}

fn paint_print(canvas: HTMLCanvasElement, pixels: F64, print: Print, beat: F64) {
  pen = spread_cloth(canvas, pixels, print.border.cloth) else return
  stamping.draw(pen, print, beat)
}

fn paint_block(canvas: HTMLCanvasElement, block: Block) {
  width = points(block.length)
  pen = fresh_pen(canvas, 1.6 * width, width, band) else return
  wood.draw_block(pen, Laid { block, at: 0 })
}

// A scrap of border, printed in one cloth's colors.
fn paint_colors(canvas: HTMLCanvasElement, stock: Stock) {
  scrap = [Laid { block: :sunflower, at: 0 }, Laid { block: :elephant, at: 5 }]
  width = points(total_length(scrap))
  pen = fresh_pen(canvas, 1.6 * width, width, band) else return
  pen.fill_style = dyes_of(stock).ground
  pen.fill_rect(0, 0, width, band)
  for laid in scrap { draw_carving(pen, laid, dyes_of(stock)) }
}

// One printed corner by itself. Both sides' blocks are placed by their distance from it.
fn paint_corner(canvas: HTMLCanvasElement, one: [Laid], other: [Laid]) {
  (cloth, size) = (Stock.tray.cloth(), points(7))
  pen = fresh_pen(canvas, 2.0 * size, size, size) else return
  pen.fill_style = dyes_for(cloth).ground
  pen.fill_rect(0, 0, size, size)
  pen.translate(0, size - points(cloth.height))
  between_masks(pen, cloth, :bottom, () => {
    for laid in one { draw_carving(pen, laid, dyes_for(cloth)) }
  })

  between_masks(pen, cloth, :left, () => {
    for laid in other {
      draw_carving(pen, laid.mirrored(cloth.height), dyes_for(cloth))
    }
  })
}

// Paints the bare cloth, and leaves the pen's origin at the border's top left corner.
fn spread_cloth(canvas: HTMLCanvasElement, pixels: F64, cloth: Cloth) -> Pen? {
  (width, height) = (full_width(cloth) * points_per_unit, full_height(cloth) * points_per_unit)
  pen = try fresh_pen(canvas, pixels, width, height)
  pen.fill_style = dyes_for(cloth).ground
  pen.fill_rect(0, 0, width, height)
  draw_weave(pen, width, height)
  pen.translate(margin * points_per_unit, margin * points_per_unit)
  pen
}

// Handloom cotton has threads of uneven thickness.
fn draw_weave(pen: Pen, width: F64, height: F64) {
  pen.fill_style = "rgb(70 40 10 / 0.045)"
  var at = 0.0
  while at < max(width, height) {
    thickness = 0.9 + 0.6 * (at * at).sin()
    pen.fill_rect(at, 0, thickness, height)
    pen.fill_rect(0, at, width, thickness)
    at += 3.0
  }
}
