// Why a draft and a best print come through a change of blocks.
part of ledgers

// So long as no block that's in them is unticked, both lie just the same on the changed cloth, and
// the print can only lose the star for its elephants.
proof fn the_work_comes_through(ledger: Ledger, before: Cloth, choices: Choices) {
  require Choices { ..choices, blocks: before.blocks }.describe(before)

  spec draft = ledger.draft(before)
  claim if tailored(before.name, choices) is some(after)
      and draft.blocks_other_than(choices.blocks).is_empty() {
    from_plan(after, to_plan(draft)).lies_as(draft)
  }

  claim if tailored(before.name, choices) is some(after)
      and ledger.best(before) is some(print)
      and print.border.blocks_other_than(choices.blocks).is_empty() {
    ledger.best(after) is some(kept)
      and kept.border.lies_as(print.border)
      and if kept.stars() < print.stars() {
        before.herd <= prints.longest_procession(print.border) < after.herd
      }
  }

  after = tailored(before.name, choices) else return
  if draft.blocks_other_than(choices.blocks).is_empty() {
    unticked_blocks_are_not_laid(after, draft, choices.blocks)
    a_draft_comes_through(after, draft)
  }

  print = ledger.best(before) else return
  if print.border.blocks_other_than(choices.blocks).is_empty() {
    plan = ledger.best_prints[before.name]
    unticked_blocks_are_not_laid(after, print.border, choices.blocks)
    a_print_comes_through(after, before, plan)
    the_same_blocks_are_judged_alike(from_plan(after, plan), print.border)
    if ledger.best(after) is some(kept) { prints.only_the_herd_costs_a_star(kept, print) }
  }
}

// The changed cloth offers every block that's laid on this border.
spec fn has_the_blocks_for(changed: Cloth, border: Border) -> Bool {
  changed.is_version_of(border.cloth) and every side: Side {
    every it in border.row(side).laid { changed.offers(it.block) }
  }
}

proof fn unticked_blocks_are_not_laid(changed: Cloth, border: Border, blocks: Set<Block>) {
  require changed.is_version_of(border.cloth) and changed.blocks == blocks
  require border.blocks_other_than(blocks).is_empty()
  claim has_the_blocks_for(changed, border)
}

proof fn a_draft_comes_through(changed: Cloth, draft: Border) {
  require has_the_blocks_for(changed, draft)
  claim from_plan(changed, to_plan(draft)).lies_as(draft)
}

// No side of a closed border is bare, so each is just what was saved.
proof fn a_print_comes_through(changed: Cloth, cloth: Cloth, plan: [List<Laid>]) {
  require from_plan(cloth, plan).closes() and has_the_blocks_for(changed, from_plan(cloth, plan))
  claim from_plan(changed, plan).lies_as(from_plan(cloth, plan))
}

// Only the number of elephants that's asked for can tell them apart.
proof fn the_same_blocks_are_judged_alike(one: Border, other: Border) {
  require one.lies_as(other) and one.cloth.gaps == other.cloth.gaps
  claim one.closes() == other.closes()
  claim prints.has_rosettes(one) == prints.has_rosettes(other)
  claim prints.longest_procession(one) == prints.longest_procession(other)
}
