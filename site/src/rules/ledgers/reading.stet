// Reading saved text, which may be damaged.
part of ledgers

// Saved text may come from another version of the page, and a part that makes no sense mustn't cost
// the others. This is none if the text isn't JSON at all.
pub fn read_ledger(text: Str) -> Ledger? {
  if json.try_decode<Ledger>(text) is some(whole) { return whole }
  saved = json.parse(text) catch _ { return none }
  Ledger {
    current: Stock.from_name(saved.at("current").as_text() else "") else Ledger().current,
    current_made: saved.at("current_made").decode<Text?>() catch _ { none },
    made: read_orders(saved.at("made")),
    last_number: saved.at("last_number").decode<u32>() catch _ { 0 },
    drafts: read_plans(saved.at("drafts")),
    best_prints: read_plans(saved.at("best_prints")),
  }
}

fn read_orders(saved: json.Node) -> Map<Text, Choices> {
  var made = Map<Text, Choices>()
  for entry in saved.entries() catch _ { return made } {
    made[entry.name] = entry.value.decode<Choices>() catch _ { continue }
  }

  made
}

// A plan for a cloth that isn't on offer is read too, so that saving doesn't drop it.
fn read_plans(saved: json.Node) -> Map<Text, Plan> {
  var plans = Map<Text, Plan>()
  for entry in saved.entries() catch _ { return plans } {
    plans[entry.name] = Side.all.map(side => read_side(entry.value.item(Int(side))))
  }

  plans
}

fn read_side(saved: json.Node) -> List<Laid> {
  saved.decode<List<Laid>>() catch _ { [] }
}
