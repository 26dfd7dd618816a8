// The work on each cloth: its draft, which is the border as it was left, and its best print.
part of ledgers

pub fn Ledger.draft(self, cloth: Cloth) -> Border {
  plan = @drafts.get(cloth.name) else return Border.of(cloth, side => opening_side(cloth, side))
  from_plan(cloth, plan)
}

pub fn Ledger.best(self, cloth: Cloth) -> Print? {
  Print.of(from_plan(cloth, try @best_prints.get(cloth.name)))
}

pub fn Ledger.stars(self, cloth: Cloth) -> Stars { @best(cloth)?.stars() else 0 }

// Keeps a border that was made by changing `before`. Returns false if that's no longer the draft,
// or the cloth has been thrown away or given other blocks.
pub fn Ledger.keep_draft(edit self, border: Border, before: Border) -> Bool {
  // It only replaces the draft that it was made from, so nobody erases work that they haven't seen.
  claim result == (old @holds(border.cloth) and old @draft(border.cloth) == before)
  claim if result { @draft(border.cloth) == border } else { identical(self, old self) }
  claim every other: Cloth {
    other.name == border.cloth.name or @draft(other) == old @draft(other)
  }

  claim identical(self, Ledger { ..old self, drafts: @drafts })

  if not @holds(border.cloth) or @draft(border.cloth) != before { return false }
  @drafts[border.cloth.name] = to_plan(border)
  true
}

// The print that a player can go back to from this border.
pub fn Ledger.best_other_than(self, border: Border) -> Print? {
  spec best = @best(border.cloth)
  claim (result is not none) == (best is some(print) and print.border != border)
  claim if result is not none { result == best }

  print = try @best(border.cloth)
  if print.border == border { none } else { print }
}

// Makes a best print's border the draft, in place of `before`. Returns false if that's no longer
// the draft, or the print is no longer the best.
pub fn Ledger.go_back_to(edit self, print: Print, before: Border) -> Bool {
  spec cloth = print.border.cloth
  claim result == (old @holds(cloth) and old @best(cloth) == print and old @draft(cloth) == before)
  claim if result { @draft(cloth) == print.border } else { identical(self, old self) }
  claim every other: Cloth {
    other.name == cloth.name or @draft(other) == old @draft(other)
  }

  // Going back changes no cloth's best print or stars.
  claim every it: Cloth { @best(it) == old @best(it) and @stars(it) == old @stars(it) }

  @best(print.border.cloth) == print and @keep_draft(print.border, before)
}

// A print never replaces a better one, and isn't kept if its cloth has been thrown away or given
// other blocks.
pub fn Ledger.keep_print(edit self, print: Print) {
  spec printed = print.border.cloth
  spec is_kept = old @holds(printed) and print.stars() >= old @stars(printed)
  claim if is_kept { @best(printed) == print } else { identical(self, old self) }
  claim every other: Cloth {
    other.name == printed.name or @best(other) == old @best(other)
  }

  claim identical(self, Ledger { ..old self, best_prints: @best_prints })

  // Nobody loses a star by printing.
  claim @stars(printed) >= old @stars(printed)
  claim every other: Cloth {
    other.name == printed.name or @stars(other) == old @stars(other)
  }

  cloth = print.border.cloth
  if @holds(cloth) and print.stars() >= @stars(cloth) {
    @best_prints[cloth.name] = to_plan(print.border)
  }
}

fn to_plan(border: Border) -> Plan {
  claim from_plan(border.cloth, result) == border

  Side.all.map(side => border.row(side).laid)
}

fn from_plan(cloth: Cloth, plan: [List<Laid>]) -> Border {
  claim never panics
  claim result.cloth == cloth
  claim every side: Side {
    if plan.get(Int(side)) is some(saved) and borders.can_hold(cloth, side, saved) {
      result.row(side).laid == saved
    } else {
      result.row(side).laid.is_empty()
    }
  }

  Border.of(cloth, side => plan.get(Int(side)) else [])
}

spec fn Ledger.has_same_work(self, before: Ledger, cloth: Cloth) -> Bool {
  @draft(cloth) == before.draft(cloth)
    and @best(cloth) == before.best(cloth)
    and @stars(cloth) == before.stars(cloth)
}
