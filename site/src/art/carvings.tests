// These measure the artwork, so that what a player sees is what the rules judge.
import ../rules/corners
import ../rules/rows { Laid }

// Points along an outline, close enough together to stand for it.
fn trace_path(path: Str) -> List<(F64, F64)> {
  var points = List<(F64, F64)>(), numbers = List<F64>(), is_curve = false
  for word in path.words() {
    if word.to_float() is some(number) { numbers.push(number) } else { is_curve = word == "C" }
    if numbers.size < (if is_curve { 6 } else { 2 }) { continue }
    if is_curve {
      (x, y) = points[points.size - 1]
      for step in 1..=20 {
        t = F64(step) / 20.0
        points.push(
          (
            bezier(x, numbers[0], numbers[2], numbers[4], t),
            bezier(y, numbers[1], numbers[3], numbers[5], t),
          )
        )
      }
    } else {
      points.push((numbers[0], numbers[1]))
    }

    numbers.clear()
  }

  points
}

fn bezier(a: F64, b: F64, c: F64, d: F64, t: F64) -> F64 {
  s = 1.0 - t
  s * s * s * a + 3.0 * s * s * t * b + 3.0 * s * t * t * c + t * t * t * d
}

// A motif's points, as units from the corner and units of depth.
fn on_cloth(motif: Motif, laid: Laid) -> List<(F64, F64)> {
  motif.shapes.flat_map(shape => trace_path(shape.path)).map(((x, y)) => {
    along = (motif.x + x * motif.scale) / 25.0
    distance = if laid.is_flipped { F64(laid.end()) - along } else { F64(laid.at) + along }
    (distance, 4.0 - (motif.y + y * motif.scale) / 25.0)
  })
}

fn is_masked(motif: Motif, laid: Laid) -> Bool {
  on_cloth(motif, laid).any(((distance, depth)) => depth > distance)
}

test "the rules call an elephant cut just when some of its outline is under the mask" {
  laid = Laid { block: each(Block.all), at: each(0..5), is_flipped: each(false, true) }
  expect protected_figures(laid.block).any(it => is_masked(it, laid))
    == corners.is_elephant_cut(laid)
}

test "the rules call a flower cut just when some of a petal is under the mask" {
  laid = Laid { block: each(Block.all), at: each(0..5), is_flipped: each(false, true) }
  expect flower(laid.block).any(it => is_masked(it, laid)) == corners.is_flower_cut(laid)
}

test "the drawn vine reaches the diagonal where the rules say that it does" {
  laid = Laid { block: each(Block.all), at: each(0..5), is_flipped: each(false, true) }
  vine = on_cloth(Motif { shapes: [line(:vine, 1.0, vine_path(laid.block))] }, laid)
  touching = vine.filter(((distance, depth)) => (distance - depth).abs() < 0.05)
  match corners.crossing(laid) {
    some(thirds) => {
      expect not touching.is_empty()
      expect touching.all(((_, depth)) => (depth - F64(thirds) / 3.0).abs() < 0.09)
    }
    none => { expect touching.is_empty() }
  }
}
