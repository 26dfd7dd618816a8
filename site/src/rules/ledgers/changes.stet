// Changing the blocks on a cloth that was made to measure.
part of ledgers

// Why a cloth's blocks can't be changed.
pub type Objection =
  | not_mine
  | in_best_print(List<Block>)
  | in_draft(List<Block>)
  | no_border
  | costs_a_star(herd: Count)
  | same_as_another

// Makes one of my cloths offer just these blocks, as if it had been ordered with them.
pub fn Ledger.change_blocks(edit self, cloth: Cloth, blocks: Set<Block>) -> Cloth {
  spec was = old @latest(cloth)
  claim if fails { identical(self, old self) }
  claim if succeeds {
    result.is_version_of(cloth) and result.blocks == blocks and @holds(result)
  }

  // It's the cloth that the shelf will show, unless nothing had to change.
  claim if succeeds and was?.blocks != blocks { @made_cloth(cloth.name) == result }
  claim if was?.blocks == blocks { identical(self, old self) }

  // No laid block is moved or lifted, and no best print or star is lost.
  claim if succeeds {
    was is some(it)
      and @draft(result).lies_as(old @draft(it))
      and @stars(result) >= old @stars(it)
      and if old @best(it) is some(print) {
        @best(result) is some(kept) and kept.border.lies_as(print.border)
      }
  }

  // Every cloth keeps its place, and every other is as it was.
  claim @made.keys() == old @made.keys()
  claim @current == old @current and @current_made == old @current_made
  claim every other: Cloth {
    if other.name != cloth.name {
      @has_same_work(old self, other) and @holds(other) == old @holds(other)
    }
  }

  claim if fails Objection(objection) { (old self).bears_out(objection, cloth, blocks) }

  if is_in_stock(cloth.name) { fail Objection.not_mine }
  before = @latest(cloth) else fail Objection.not_mine
  if before.blocks == blocks { return before }

  choices = Choices { ..@made[cloth.name], blocks }
  prove @made[cloth.name] != choices  // So any cloth that has these choices is another.
  proof the_work_comes_through(self, before, choices)

  after = @retailored(before, choices)
  @made[cloth.name] = choices

  // A saved side that opened bare mustn't come back because its block is now offered.
  @drafts[cloth.name] = to_plan(@draft(before))
  after
}

// What a cloth of mine would become with these choices. It fails with the first objection to that.
fn Ledger.retailored(self, before: Cloth, choices: Choices) -> Cloth {
  // The print comes first, since lifting a block from the draft would then be no use.
  printed = @best(before)?.border.blocks_other_than(choices.blocks) else []
  if not printed.is_empty() { fail Objection.in_best_print(printed) }
  laid = @draft(before).blocks_other_than(choices.blocks)
  if not laid.is_empty() { fail Objection.in_draft(laid) }

  after = tailored(before.name, choices) else fail Objection.no_border
  if @stars(after) < @stars(before) { fail Objection.costs_a_star(after.herd) }
  if @ordered_with(choices) is not none { fail Objection.same_as_another }
  after
}

// The reason that's given for refusing a change is true.
spec fn Ledger.bears_out(self, objection: Objection, cloth: Cloth, blocks: Set<Block>) -> Bool {
  if is_in_stock(cloth.name) { return objection == :not_mine }
  mine = @latest(cloth) else return objection == :not_mine
  choices = Choices { ..@made[cloth.name], blocks }
  match objection {
    :not_mine => false
    :in_best_print(needed) => @best(mine) is some(print) and lacks(blocks, needed, print.border)
    :in_draft(needed) => lacks(blocks, needed, @draft(mine))
    :no_border => not orders.can_be_filled(choices)
    :costs_a_star(herd) => @best(mine) is some(print)
      and mine.herd <= prints.longest_procession(print.border) < herd
      and tailored(cloth.name, choices)?.herd == herd
    :same_as_another => @ordered_with(choices) is some(other) and other.name != cloth.name
  }
}

spec fn lacks(blocks: Set<Block>, needed: [Block], border: Border) -> Bool {
  not needed.is_empty() and every block in needed { border.uses(block) and not blocks.has(block) }
}
