// Where things are on the canvas, which shows the cloth with a margin all around its border.
import ./cloths { Cloth, Side, Stock }

// The cloth goes on for this many units outside the blocks.
pub const margin = 1.0

pub fn full_width(cloth: Cloth) -> F64 { F64(cloth.width) + 2.0 * margin }

pub fn full_height(cloth: Cloth) -> F64 { F64(cloth.height) + 2.0 * margin }

// A point, as one side measures it.
pub data Spot { side: Side, along: F64, depth: F64 }

// Finds a point that's given in units from the canvas's top left. It belongs to the nearest side,
// so the corners are shared out along their diagonals, just as they're masked.
pub fn locate(cloth: Cloth, x: F64, y: F64) -> Spot {
  (left, top) = (x - margin, y - margin)
  (right, bottom) = (F64(cloth.width) - left, F64(cloth.height) - top)
  spots = [
    Spot { side: :bottom, along: left, depth: bottom },
    Spot { side: :right, along: bottom, depth: right },
    Spot { side: :top, along: right, depth: top },
    Spot { side: :left, along: top, depth: left },
  ]

  spots.min_by(spot => spot.depth) else panic("a cloth has sides")
}

expect locate(Stock.tray.cloth(), 4.0, 21.0) == Spot { side: :bottom, along: 3.0, depth: 2.0 }
expect locate(Stock.tray.cloth(), 3.0, 20.0) == Spot { side: :left, along: 19.0, depth: 2.0 }
expect locate(Stock.tray.cloth(), 30.0, 18.0) == Spot { side: :right, along: 5.0, depth: 1.0 }
expect locate(Stock.tray.cloth(), 25.0, 0.5) == Spot { side: :top, along: 6.0, depth: -0.5 }
