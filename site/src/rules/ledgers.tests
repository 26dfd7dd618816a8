import ./benches { Bench }
import ./borders { known_border }

fn print_of(border: Border) -> Print { Print.of(border) else panic("it doesn't close") }

test "a draft comes back from JSON as it was" {
  border = known_border(each(Cloth.all))
  var ledger = Ledger {}
  ledger.keep_draft(border)
  expect json.decode<Ledger>(json.encode(ledger)).draft(border.cloth) == border
}

test "a cloth keeps the stars of its best print" {
  perfect = known_border(:tray)
  flawed = Bench(perfect).choose_at(:top, 6).flip().border
  var ledger = Ledger {}
  for (border, stars) in [(flawed, 2), (perfect, 3), (flawed, 3)] {
    ledger.keep_print(print_of(border))
    expect ledger.stars(:tray) == stars and ledger.stars(:tea) == 0
  }
}

test "a damaged plan earns nothing, and can still be opened" (cloth: Cloth, plan: Plan) {
  var ledger = Ledger {}
  ledger.drafts[cloth.name] = plan
  ledger.best_prints[cloth.name] = plan
  expect ledger.stars(cloth) == 0 and ledger.draft(cloth).cloth == cloth
}
