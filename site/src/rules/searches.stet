// The search for a cloth's finest border, among those that close with four rosettes.
import ./blocks { Block }
import ./borders { Border }
import ./cloths { Gaps, Length, Side, longest_side, shortest_side }
import ./prints
import ./rows { Laid }
import ./surveys { Aim, Survey, elephant_worth }

// It has as many elephants marching one way as any, and of those it keeps the most of this border's
// blocks. This is none if no border of the cloth closes with four rosettes.
pub fn finest(border: Border) -> Border? {
  counterclockwise = best_ring_near(border, false)
  clockwise = best_ring_near(border, true)
  ring = try better(counterclockwise, clockwise)
  found = Border.of(border.cloth, side => ring.sides[Int(side)])
  if not found.closes() or prints.rosettes(found) != 4 { panic("each run carries the vine") }
  found
}

// A bare side of every length, surveyed once so that any size of cloth can be tried quickly. The
// surveys go by which way the elephants march, and then by length.
pub type Atlas {
  pub readonly gaps: Gaps,
  pub readonly blocks: Set<Block>,
  surveys: List<List<Survey>>,
}

pub fn Atlas.new(gaps: Gaps, blocks: Set<Block>) -> Atlas {
  surveys = [false, true].map(is_clockwise => {
    List.filled_by(longest_side - shortest_side + 1, i => {
      Survey(Aim { length: shortest_side + i, gaps, blocks, is_clockwise, laid: [] })
    })
  })

  Atlas { gaps, blocks, surveys }
}

// Whether a border of this size can close with four rosettes and an elephant.
pub fn Atlas.has_room_for_an_elephant(self, width: Length, height: Length) -> Bool {
  @surveys.any(by_length => {
    long = by_length[width - shortest_side]
    short = by_length[height - shortest_side]
    best_ring(long, short, long, short) is some(ring) and ring.worth >= elephant_worth
  })
}

// Four runs whose flowers match at the corners, in the order of `Side`.
data Ring { sides: [List<Laid>; 4], worth: Int }

fn best_ring_near(border: Border, is_clockwise: Bool) -> Ring? {
  best_ring(
    survey(border, :bottom, is_clockwise),
    survey(border, :right, is_clockwise),
    survey(border, :top, is_clockwise),
    survey(border, :left, is_clockwise),
  )
}

fn survey(border: Border, side: Side, is_clockwise: Bool) -> Survey {
  cloth = border.cloth
  Survey(Aim {
    length: cloth.length(side),
    gaps: cloth.gaps,
    blocks: cloth.blocks,
    is_clockwise,
    laid: border.row(side).laid,
  })
}

// Tries every flower in every corner.
fn best_ring(bottom: Survey, right: Survey, top: Survey, left: Survey) -> Ring? {
  var best: Ring? = none
  for bottom_left in Block.all {
    for bottom_right in Block.all {
      first = bottom.run(bottom_left, bottom_right) else continue
      for top_right in Block.all {
        second = right.run(bottom_right, top_right) else continue
        for top_left in Block.all {
          third = top.run(top_right, top_left) else continue
          fourth = left.run(top_left, bottom_left) else continue
          worth = first.worth + second.worth + third.worth + fourth.worth
          if best is some(ring) and ring.worth >= worth { continue }
          best = Ring { sides: [first.laid, second.laid, third.laid, fourth.laid], worth }
        }
      }
    }
  }

  best
}

fn better(take one: Ring?, take other: Ring?) -> Ring? {
  challenger = other else return one
  if one is some(ring) and ring.worth >= challenger.worth { one } else { other }
}
