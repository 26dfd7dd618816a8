// What's kept between visits. Only blocks are saved, and the rules judge them afresh when they're
// read.
import json { Json }
import ./borders { Border }
import ./cloths { Cloth, Side, Stock, opening_side }
import ./prints { Print, Stars }
import ./rows { Laid }

// The blocks along each side, in the order of `Side`.
pub type Plan = List<List<Laid>>

// Both maps are by the cloth's name. They're private, so that only this file edits them.
pub type Ledger {
  current: Stock = :tray,
  drafts: Map<Text, Plan> = Map(),
  best_prints: Map<Text, Plan> = Map(),
}

pub Ledger is Json

pub fn Ledger.new() -> Ledger { Ledger {} }

// Saved text may come from another version of the page, and a part that makes no sense mustn't cost
// the others. This is none if the text isn't JSON at all.
pub fn read_ledger(text: Str) -> Ledger? {
  if json.try_decode<Ledger>(text) is some(whole) { return whole }
  saved = json.parse(text) catch _ { return none }
  Ledger {
    current: Stock.from_name(saved.at("current").as_text() else "") else Ledger().current,
    drafts: read_plans(saved.at("drafts")),
    best_prints: read_plans(saved.at("best_prints")),
  }
}

// A plan for a cloth that isn't on offer is read too, so that saving doesn't drop it.
fn read_plans(saved: json.Node) -> Map<Text, Plan> {
  var plans = Map<Text, Plan>()
  for entry in saved.entries() catch _ { return plans } {
    plans[entry.name] = Side.all.map(side => read_side(entry.value.item(Int(side))))
  }

  plans
}

fn read_side(saved: json.Node) -> List<Laid> {
  saved.decode<List<Laid>>() catch _ { [] }
}

// The cloth that a visit opens with.
pub fn Ledger.last_chosen(self) -> Cloth { @current.cloth() }

pub fn Ledger.choose(edit self, cloth: Cloth) { @current = Stock.from_name(cloth.name) else :tray }

pub fn Ledger.draft(self, cloth: Cloth) -> Border {
  plan = @drafts.get(cloth.name) else return Border.of(cloth, side => opening_side(cloth, side))
  from_plan(cloth, plan)
}

pub fn Ledger.best(self, cloth: Cloth) -> Print? {
  Print.of(from_plan(cloth, try @best_prints.get(cloth.name)))
}

pub fn Ledger.stars(self, cloth: Cloth) -> Stars { @best(cloth)?.stars() else 0 }

// Keeps a border that was made by changing `before`. Returns false if that's no longer the draft.
pub fn Ledger.keep_draft(edit self, border: Border, before: Border) -> Bool {
  // It only replaces the draft that it was made from, so nobody erases work that they haven't seen.
  claim result == (old @draft(border.cloth) == before)
  claim if result { @draft(border.cloth) == border } else { identical(self, old self) }
  claim every other: Cloth {
    other.name == border.cloth.name or @draft(other) == old @draft(other)
  }

  claim identical(self, Ledger { ..old self, drafts: @drafts })

  if @draft(border.cloth) != before { return false }
  @drafts[border.cloth.name] = to_plan(border)
  true
}

// The print that a player can go back to from this border.
pub fn Ledger.best_other_than(self, border: Border) -> Print? {
  spec best = @best(border.cloth)
  claim (result is not none) == (best is some(print) and print.border != border)
  claim if result is not none { result == best }

  print = try @best(border.cloth)
  if print.border == border { none } else { print }
}

// Makes a best print's border the draft, in place of `before`. Returns false if that's no longer
// the draft, or the print is no longer the best.
pub fn Ledger.go_back_to(edit self, print: Print, before: Border) -> Bool {
  spec cloth = print.border.cloth
  claim result == (old @best(cloth) == print and old @draft(cloth) == before)
  claim if result { @draft(cloth) == print.border } else { identical(self, old self) }
  claim every other: Cloth {
    other.name == cloth.name or @draft(other) == old @draft(other)
  }

  // Going back changes no cloth's best print or stars.
  claim every it: Cloth { @best(it) == old @best(it) and @stars(it) == old @stars(it) }

  @best(print.border.cloth) == print and @keep_draft(print.border, before)
}

// A print never replaces a better one.
pub fn Ledger.keep_print(edit self, print: Print) {
  spec printed = print.border.cloth
  claim @best(printed)
    == if print.stars() < old @stars(printed) { old @best(printed) } else { some(print) }
  claim every other: Cloth {
    other.name == printed.name or @best(other) == old @best(other)
  }

  claim identical(self, Ledger { ..old self, best_prints: @best_prints })

  // Nobody loses a star by printing.
  claim @stars(printed) >= old @stars(printed)
  claim every other: Cloth {
    other.name == printed.name or @stars(other) == old @stars(other)
  }

  cloth = print.border.cloth
  if print.stars() >= @stars(cloth) { @best_prints[cloth.name] = to_plan(print.border) }
}

fn to_plan(border: Border) -> Plan {
  claim from_plan(border.cloth, result) == border

  Side.all.map(side => border.row(side).laid)
}

fn from_plan(cloth: Cloth, plan: [List<Laid>]) -> Border {
  claim never panics
  claim result.cloth == cloth
  claim every side: Side {
    if plan.get(Int(side)) is some(saved) and borders.can_hold(cloth, side, saved) {
      result.row(side).laid == saved
    } else {
      result.row(side).laid.is_empty()
    }
  }

  Border.of(cloth, side => plan.get(Int(side)) else [])
}
