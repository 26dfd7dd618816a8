// Why a draft and a best print come through a change of blocks.
part of ledgers

// The changed cloth offers every block that's laid on this border.
spec fn has_the_blocks_for(changed: Cloth, border: Border) -> Bool {
  changed.is_version_of(border.cloth) and every side: Side {
    every it in border.row(side).laid { changed.offers(it.block) }
  }
}

proof fn unticked_blocks_are_not_laid(changed: Cloth, border: Border, blocks: Set<Block>) {
  require changed.is_version_of(border.cloth) and changed.blocks == blocks
  require border.blocks_other_than(blocks).is_empty()
  claim has_the_blocks_for(changed, border)
}

proof fn a_draft_comes_through(changed: Cloth, draft: Border) {
  require has_the_blocks_for(changed, draft)
  claim from_plan(changed, to_plan(draft)).lies_as(draft)
}

// No side of a closed border is bare, so each is just what was saved.
proof fn a_print_comes_through(changed: Cloth, cloth: Cloth, plan: [List<Laid>]) {
  require from_plan(cloth, plan).closes() and has_the_blocks_for(changed, from_plan(cloth, plan))
  claim from_plan(changed, plan).lies_as(from_plan(cloth, plan))
}

// Only the number of elephants that's asked for can tell them apart.
proof fn the_same_blocks_are_judged_alike(one: Border, other: Border) {
  require one.lies_as(other) and one.cloth.gaps == other.cloth.gaps
  claim one.closes() == other.closes()
  claim prints.has_rosettes(one) == prints.has_rosettes(other)
  claim prints.longest_procession(one) == prints.longest_procession(other)
}
