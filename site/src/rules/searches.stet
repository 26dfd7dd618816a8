// The search for a cloth's finest border, among those that close with four rosettes.
import ./blocks { Block }
import ./borders { Border }
import ./cloths { Cloth, Gaps, Length, Side, longest_side, shortest_side }
import ./prints
import ./rows { Laid, Row }
import ./surveys { Aim, Survey, elephant_worth }

part proofs/searches

// It has as many elephants marching one way as any, and of those it keeps the most of this border's
// blocks. This is none if no border of the cloth closes with four rosettes.
pub fn finest(border: Border) -> Border? {
  claim if result is some(found) { identical(found.cloth, border.cloth) and is_fine(found) }
  claim every rival: Border {
    if is_fine(rival) and are_alike(rival.cloth, border.cloth) {
      result is some(found) and is_as_fine(found, rival, border)
    }
  }

  ring = try better(best_ring_near(border, false), best_ring_near(border, true))
  found = Border.of(border.cloth, side => ring.sides[Int(side)])

  // The proofs show that no border beats the ring, and this that the ring is all that it seems.
  is_sound = found.closes()
    and prints.rosettes(found) == 4
    and elephant_worth * prints.procession(found) + kept(border, found) >= ring.worth
  if not is_sound {
    panic("each run is worth what it says, and carries the vine")
  }

  found
}

pub spec fn is_fine(border: Border) -> Bool { border.closes() and prints.has_rosettes(border) }

// The same borders fit both.
pub spec fn are_alike(one: Cloth, other: Cloth) -> Bool {
  one.width == other.width
    and one.height == other.height
    and has_supplies(one, other.gaps, other.blocks)
}

pub spec fn has_supplies(cloth: Cloth, gaps: Gaps, blocks: Set<Block>) -> Bool {
  cloth.gaps == gaps and every block: Block { cloth.offers(block) == blocks.has(block) }
}

// It has more elephants, or as many and no fewer of my blocks.
pub spec fn is_as_fine(border: Border, rival: Border, mine: Border) -> Bool {
  (elephants, rivals) = (prints.longest_procession(border), prints.longest_procession(rival))
  elephants > rivals or (elephants == rivals and kept(mine, border) >= kept(mine, rival))
}

// How many of one border's blocks lie just the same in another.
pub fn kept(mine: Border, other: Border) -> Int {
  claim 0 <= result < elephant_worth

  prove every side: Side { other.row(side).laid.size <= longest_side } by {
    blocks_are_few(other.row(side))
  }

  Side.all.sum(side => shared(other.row(side).laid, mine.row(side).laid))
}

pub fn shared(one: [Laid], other: [Laid]) -> Size { one.count(laid => other.has(laid)) }

// A bare side of every length, surveyed once so that any size of cloth can be tried quickly. The
// surveys go by which way the elephants march, and then by length.
pub type Atlas {
  pub readonly gaps: Gaps,
  pub readonly blocks: Set<Block>,
  surveys: List<List<Survey>>,
}
  claim @surveys.size == 2
  claim every way, by_length in @surveys {
    by_length.size == longest_side - shortest_side + 1 and every i, it in by_length {
      identical(it.aim, Aim {
        length: shortest_side + i,
        gaps: @gaps,
        blocks: @blocks,
        is_clockwise: way == 1,
        laid: [],
      })
    }
  }

pub fn Atlas.new(gaps: Gaps, blocks: Set<Block>) -> Atlas {
  claim result.gaps == gaps and identical(result.blocks, blocks)

  surveys = [false, true].map(is_clockwise => {
    List.filled_by(longest_side - shortest_side + 1, i => {
      Survey(Aim { length: shortest_side + i, gaps, blocks, is_clockwise, laid: [] })
    })
  })

  Atlas { gaps, blocks, surveys }
}

// Whether a border of this size can close with four rosettes and an elephant.
pub fn Atlas.has_room_for_an_elephant(self, width: Length, height: Length) -> Bool {
  claim every rival: Border {
    if @covers(rival, width, height) and prints.longest_procession(rival) > 0 { result }
  }

  @has_room_for_one(width, height, false) or @has_room_for_one(width, height, true)
}

fn Atlas.has_room_for_one(self, width: Length, height: Length, is_clockwise: Bool) -> Bool {
  claim every rival: Border {
    if @covers(rival, width, height) and prints.elephants_facing(rival, is_clockwise) > 0 { result }
  }

  by_length = @surveys[if is_clockwise { 1 } else { 0 }]
  long = by_length[width - shortest_side]
  short = by_length[height - shortest_side]
  best = best_ring(long, short, long, short)
  prove every rival: Border {
    if @covers(rival, width, height) and prints.elephants_facing(rival, is_clockwise) > 0 {
      best is some(ring) and ring.worth >= elephant_worth
    }
  } by {
    no_border_beats_the_ring(best, long, short, long, short, rival, is_clockwise)
  }

  best is some(ring) and ring.worth >= elephant_worth
}

pub spec fn Atlas.covers(self, border: Border, width: Int, height: Int) -> Bool {
  is_fine(border)
    and border.cloth.width == width
    and border.cloth.height == height
    and has_supplies(border.cloth, @gaps, @blocks)
}

// Four runs whose flowers match at the corners, in the order of `Side`.
data Ring { sides: [List<Laid>; 4], worth: Int }

fn best_ring_near(border: Border, is_clockwise: Bool) -> Ring? {
  claim every rival: Border {
    if is_fine(rival) and are_alike(rival.cloth, border.cloth) {
      result is some(ring)
        and ring.worth
          >= elephant_worth * prints.elephants_facing(rival, is_clockwise) + kept(border, rival)
    }
  }

  bottom = survey(border, :bottom, is_clockwise)
  right = survey(border, :right, is_clockwise)
  top = survey(border, :top, is_clockwise)
  left = survey(border, :left, is_clockwise)
  best = best_ring(bottom, right, top, left)
  prove every rival: Border {
    if is_fine(rival) and are_alike(rival.cloth, border.cloth) {
      best is some(ring)
        and ring.worth
          >= elephant_worth * prints.elephants_facing(rival, is_clockwise) + kept(border, rival)
    }
  } by {
    no_border_beats_the_ring(best, bottom, right, top, left, rival, is_clockwise)
  }

  best
}

fn survey(border: Border, side: Side, is_clockwise: Bool) -> Survey {
  claim result.aim.laid == border.row(side).laid
  claim every rival: Border {
    if are_alike(rival.cloth, border.cloth) { suits(result.aim, rival, side, is_clockwise) }
  }

  cloth = border.cloth
  Survey(Aim {
    length: cloth.length(side),
    gaps: cloth.gaps,
    blocks: cloth.blocks,
    is_clockwise,
    laid: border.row(side).laid,
  })
}

// The flower in each corner, in the order of the sides that start there.
type Flowers = (Block, Block, Block, Block)

fn every_choice_of_flowers() -> List<Flowers> {
  claim every it: Flowers {
    if are_flowers(it) { result.has(it) }
  }

  all = Block.all.filter(block => block.is_flower())
  all.flat_map(a => all.flat_map(b => all.flat_map(c => all.map(d => (a, b, c, d)))))
}

fn best_ring(bottom: Survey, right: Survey, top: Survey, left: Survey) -> Ring? {
  claim every it: Flowers {
    if are_flowers(it) { is_worth_the_runs(result, bottom, right, top, left, it) }
  }

  var best: Ring? = none
  choices = every_choice_of_flowers()
  for i, flowers in choices {
    invariant every it in choices[..i] { is_worth_the_runs(best, bottom, right, top, left, it) }

    first = bottom.run(flowers.0, flowers.1) else continue
    second = right.run(flowers.1, flowers.2) else continue
    third = top.run(flowers.2, flowers.3) else continue
    fourth = left.run(flowers.3, flowers.0) else continue
    worth = first.worth + second.worth + third.worth + fourth.worth
    if best is some(ring) and ring.worth >= worth { continue }
    best = Ring { sides: [first.laid, second.laid, third.laid, fourth.laid], worth }
  }

  best
}

fn better(take one: Ring?, take other: Ring?) -> Ring? {
  challenger = other else return one
  if one is some(ring) and ring.worth >= challenger.worth { one } else { other }
}
