// What's kept between visits. Only blocks are saved, and the rules judge them afresh when they're
// read.
import json { Json }
import ./borders { Border }
import ./cloths { Cloth, Side, opening_side }
import ./prints { Print, Stars }
import ./rows { Laid }

// The blocks along each side, in the order of `Side`.
pub type Plan = List<List<Laid>>

// Both maps are by the cloth's name.
pub data Ledger {
  current: Cloth = :tray,
  drafts: Map<Text, Plan> = Map(),
  best_prints: Map<Text, Plan> = Map(),
}

Ledger is Json

pub fn Ledger.draft(self, cloth: Cloth) -> Border {
  plan = @drafts.get(cloth.name) else return Border.of(cloth, side => opening_side(cloth, side))
  from_plan(cloth, plan)
}

pub fn Ledger.best(self, cloth: Cloth) -> Print? {
  Print.of(from_plan(cloth, try @best_prints.get(cloth.name)))
}

pub fn Ledger.stars(self, cloth: Cloth) -> Stars { @best(cloth)?.stars() else 0 }

pub fn Ledger.keep_draft(edit self, border: Border) { @drafts[border.cloth.name] = to_plan(border) }

// A print never replaces a better one.
pub fn Ledger.keep_print(edit self, print: Print) {
  cloth = print.border.cloth
  if print.stars() >= @stars(cloth) { @best_prints[cloth.name] = to_plan(print.border) }
}

fn to_plan(border: Border) -> Plan { Side.all.map(side => border.row(side).laid) }

fn from_plan(cloth: Cloth, plan: [List<Laid>]) -> Border {
  Border.of(cloth, side => plan.get(Int(side)) else [])
}
