// Which cloths are on the shelf: choosing one, ordering one and throwing one away.
part of ledgers

// The eight in stock, and then those that were made to measure.
pub fn Ledger.shelf(self) -> List<Cloth> {
  claim every stock: Stock { result[Int(stock)] == stock.cloth() }

  // Each of mine can earn three stars. The build works that out for the eight.
  claim every cloth in result[Stock.all.size..] { can_earn_three_stars(cloth) }

  Stock.all.map(stock => stock.cloth()) + @mine()
}

fn Ledger.mine(self) -> List<Cloth> {
  claim every cloth in result { can_earn_three_stars(cloth) }

  var mine = List<Cloth>()
  for name, _ in @made { mine.push(@made_cloth(name) else continue) }
  mine
}

// This is none unless the order that's saved under this name would be taken.
fn Ledger.made_cloth(self, name: Str) -> Cloth? {
  if is_in_stock(name) { none } else { tailored(name, try @made.get(name)) }
}

// Whether a cloth that came from the shelf is still there, with the same blocks. It takes no
// search.
pub fn Ledger.holds(self, cloth: Cloth) -> Bool {
  is_in_stock(cloth.name) or (@made.get(cloth.name) is some(choices) and choices.describe(cloth))
}

// A cloth that came from the shelf, with the blocks that it has now. This is none if it has been
// thrown away.
pub fn Ledger.latest(self, cloth: Cloth) -> Cloth? {
  claim if @holds(cloth) { result == cloth }
  claim if result is some(found) { @holds(found) and found.is_version_of(cloth) }

  if @holds(cloth) { return cloth }
  found = try @made_cloth(cloth.name)
  if found.is_version_of(cloth) { found } else { none }
}

// This is none for the last cloth on the shelf.
pub fn Ledger.after(self, cloth: Cloth) -> Cloth? {
  shelf = @shelf()
  shelf.get((try shelf.find(cloth)) + 1)
}

// The cloth that a visit opens with.
pub fn Ledger.last_chosen(self) -> Cloth {
  if @current_made is some(name) and @made_cloth(name) is some(cloth) { return cloth }
  @current.cloth()
}

// Returns false if the cloth has been thrown away.
pub fn Ledger.choose(edit self, cloth: Cloth) -> Bool {
  claim every it: Cloth { @has_same_work(old self, it) }

  if @latest(cloth) is none { return false }
  @current = Stock.from_name(cloth.name) else :tray
  @current_made = if is_in_stock(cloth.name) { none } else { some(cloth.name) }
  true
}

pub const most_made = 12

pub type Refusal = shelf_full | no_border(nearest: Dimensions?)

// Puts a new cloth at the end of the shelf, unless one has already been made with these choices.
pub fn Ledger.order(edit self, choices: Choices) -> Cloth {
  claim if succeeds {
    choices.describe(result) and @holds(result) and can_earn_three_stars(result)
  }

  claim if fails { identical(self, old self) }

  // Nobody is told that no border works when one does, or is refused while the shelf has room.
  claim if fails Refusal.no_border(nearest) {
    not orders.can_be_filled(choices) and nearest == nearest_size(choices)
  }

  claim if old @made.size < most_made and orders.can_be_filled(choices) { succeeds }

  // A new cloth opens bare, and every other is as it was.
  claim if succeeds and not old @holds(result) {
    @best(result) is none and @draft(result) == Border(result)
  }

  claim every it: Cloth {
    @has_same_work(old self, it) and (if old @holds(it) { @holds(it) })
  }

  if @ordered_with(choices) is some(same) { return same }

  // Counting the cloths takes a search for each, so the orders are counted first.
  if @made.size >= most_made and @mine().size >= most_made { fail Refusal.shelf_full }

  number = @unused_number()
  cloth = tailored("made-{number}", choices) else fail Refusal.no_border(nearest_size(choices))
  @made[cloth.name] = choices
  @last_number = number
  cloth
}

fn Ledger.ordered_with(self, choices: Choices) -> Cloth? {
  claim if result is some(same) { @made.get(same.name) == choices }

  for name, ordered in @made {
    if ordered == choices and @made_cloth(name) is some(same) { return same }
  }

  none
}

// The number for a new cloth's name. `last_number` comes from saved text, so it may be anything. If
// it's too low, the names in use are passed over, so that no cloth comes by another's work. If it's
// the highest that there is, it wraps to 0, since an overflow would make every order panic.
fn Ledger.unused_number(self) -> u32 {
  claim not @is_taken("made-{result}")

  var number = @last_number +% 1
  while @is_taken("made-{number}") { number = number +% 1 }
  number
}

fn Ledger.is_taken(self, name: Str) -> Bool {
  is_in_stock(name) or @made.has(name) or @drafts.has(name) or @best_prints.has(name)
}

// Its draft and best print go with it. A cloth that's in stock stays.
pub fn Ledger.throw_away(edit self, cloth: Cloth) {
  claim if is_in_stock(cloth.name) { identical(self, old self) } else { @latest(cloth) is none }
  claim every other: Cloth {
    if other.name != cloth.name {
      @has_same_work(old self, other) and @holds(other) == old @holds(other)
    }
  }

  if is_in_stock(cloth.name) or @latest(cloth) is none { return }
  @made.retain((name, _) => name != cloth.name)
  @drafts.retain((name, _) => name != cloth.name)
  @best_prints.retain((name, _) => name != cloth.name)
}
