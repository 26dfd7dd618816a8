import ./benches { Bench }
import ./borders { known_border }
import ./helpers { lesser_border, own_border, tea, tray }

fn print_of(border: Border) -> Print { Print.of(border) else panic("it doesn't close") }

test "a draft comes back from JSON as it was" {
  border = known_border(each(Stock.all))
  var ledger = Ledger {}
  expect ledger.keep_draft(border, ledger.draft(border.cloth))
  expect read_ledger(json.encode(ledger))?.draft(border.cloth) == border
}

test "a cloth keeps the stars of its best print" {
  perfect = known_border(:tray)
  flawed = Bench(perfect).choose_at(:top, 6).flip().border
  var ledger = Ledger {}
  for (border, stars) in [(flawed, 2), (perfect, 3), (flawed, 3)] {
    ledger.keep_print(print_of(border))
    expect ledger.stars(tray) == stars and ledger.stars(tea) == 0
  }
}

test "a draft goes back to the best print, but not to one that has since been replaced" {
  (first, second) = (print_of(known_border(:tray)), print_of(own_border()))
  draft = lesser_border()
  var ledger = Ledger {}
  expect ledger.keep_draft(draft, ledger.draft(tray)) and ledger.best_other_than(draft) is none
  for print in [first, second] { ledger.keep_print(print) }
  expect ledger.best_other_than(draft) == second
  expect not ledger.go_back_to(first, draft) and ledger.draft(tray) == draft
  expect ledger.go_back_to(second, draft) and ledger.draft(tray) == own_border()
  expect ledger.best(tray) == second and ledger.best_other_than(own_border()) is none
}

test "a damaged plan earns nothing, and can still be opened" (stock: Stock, plan: Plan) {
  cloth = stock.cloth()
  var ledger = Ledger {}
  ledger.drafts[cloth.name] = plan
  ledger.best_prints[cloth.name] = plan
  expect ledger.stars(cloth) == 0 and ledger.draft(cloth).cloth == cloth
}

test "a saved side is left bare if it has a block that its cloth doesn't offer" {
  side = each(Side.all)
  var plan = to_plan(known_border(:tray))

  // These two have the length and the lanes of the two elephants that they replace.
  plan[Int(side)][2] = Laid { block: :mother, at: 6 }
  plan[Int(side)][3] = Laid { block: :poppy, at: 14 }
  var ledger = Ledger {}
  ledger.drafts["tray"] = plan
  ledger.best_prints["tray"] = plan
  expect ledger.stars(tray) == 0
  expect ledger.draft(tray) == Bench(known_border(:tray)).turned_to(side).clear_side().border
}

// Every cloth has its known border as its draft and as its best print.
fn full_ledger() -> Ledger {
  var ledger = Ledger { current: :wedding }
  for stock in Stock.all {
    expect ledger.keep_draft(known_border(stock), ledger.draft(stock.cloth()))
    ledger.keep_print(print_of(known_border(stock)))
  }

  ledger
}

// Whether one of these places in some JSON is inside the other.
fn overlap(one: [Str], other: [Str]) -> Bool {
  shared = min(one.size, other.size)
  one[..shared] == other[..shared]
}

type Book = drafts | best_prints
type Field = block | at | is_flipped

test "whatever is written over one part of the saved text, the other parts are still read" (
  book: Book,
  damaged: Stock,
  damaged_side: Side,
  field: Field,
  junk: json.Sample,
) {
  indexes = ["0", "1", "2", "3"]
  deepest = [book.name, damaged.name, indexes[Int(damaged_side)], "0", field.name]
  for depth in 0..=deepest.size {
    path: List<Str> = if depth == 0 { ["current"] } else { deepest[..depth] }
    var tree = json.parse(json.encode(full_ledger())).tree()
    expect tree.put_at(path, junk.tree())
    found = read_ledger(tree.json()) else Ledger()
    expect overlap(path, ["current"]) or found.last_chosen() == Stock.wedding.cloth()
    for stock in Stock.all {
      (cloth, known) = (stock.cloth(), known_border(stock))
      expect overlap(path, ["best_prints", cloth.name]) or found.best(cloth)?.border == known
      for side in Side.all {
        expect overlap(path, ["drafts", cloth.name, indexes[Int(side)]])
          or found.draft(cloth).row(side) == known.row(side)
      }
    }
  }
}
