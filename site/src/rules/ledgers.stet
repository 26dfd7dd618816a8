// What's kept between visits. Only orders and blocks are saved, and the rules judge them afresh
// when they're read.
import json { Json }
import ./blocks { Block }
import ./borders { Border }
import ./cloths { Cloth, Count, Side, Stock, is_in_stock, opening_side }
import ./orders { Choices, Dimensions, nearest_size, tailored }
import ./prints { Print, Stars, can_earn_three_stars }
import ./rows { Laid }

part proofs/ledgers

// The blocks along each side, in the order of `Side`.
pub type Plan = List<List<Laid>>

// The maps are by the cloth's name. They're private, so that only this file edits them.
pub type Ledger {
  current: Stock = :tray,
  // It takes the place of `current` for as long as it's on the shelf.
  current_made: Text? = none,
  // The cloths that were made to measure, oldest first.
  made: Map<Text, Choices> = Map(),
  // It numbers their names, so that a cloth is never taken for one that was thrown away.
  last_number: u32 = 0,
  drafts: Map<Text, Plan> = Map(),
  best_prints: Map<Text, Plan> = Map(),
}

pub Ledger is Json

pub fn Ledger.new() -> Ledger { Ledger {} }

// Saved text may come from another version of the page, and a part that makes no sense mustn't cost
// the others. This is none if the text isn't JSON at all.
pub fn read_ledger(text: Str) -> Ledger? {
  if json.try_decode<Ledger>(text) is some(whole) { return whole }
  saved = json.parse(text) catch _ { return none }
  Ledger {
    current: Stock.from_name(saved.at("current").as_text() else "") else Ledger().current,
    current_made: saved.at("current_made").decode<Text?>() catch _ { none },
    made: read_orders(saved.at("made")),
    last_number: saved.at("last_number").decode<u32>() catch _ { 0 },
    drafts: read_plans(saved.at("drafts")),
    best_prints: read_plans(saved.at("best_prints")),
  }
}

fn read_orders(saved: json.Node) -> Map<Text, Choices> {
  var made = Map<Text, Choices>()
  for entry in saved.entries() catch _ { return made } {
    made[entry.name] = entry.value.decode<Choices>() catch _ { continue }
  }

  made
}

// A plan for a cloth that isn't on offer is read too, so that saving doesn't drop it.
fn read_plans(saved: json.Node) -> Map<Text, Plan> {
  var plans = Map<Text, Plan>()
  for entry in saved.entries() catch _ { return plans } {
    plans[entry.name] = Side.all.map(side => read_side(entry.value.item(Int(side))))
  }

  plans
}

fn read_side(saved: json.Node) -> List<Laid> {
  saved.decode<List<Laid>>() catch _ { [] }
}

// The eight in stock, and then those that were made to measure.
pub fn Ledger.shelf(self) -> List<Cloth> {
  claim every stock: Stock { result[Int(stock)] == stock.cloth() }

  // Each of mine can earn three stars. The build works that out for the eight.
  claim every cloth in result[Stock.all.size..] { can_earn_three_stars(cloth) }

  Stock.all.map(stock => stock.cloth()) + @mine()
}

fn Ledger.mine(self) -> List<Cloth> {
  claim every cloth in result { can_earn_three_stars(cloth) }

  var mine = List<Cloth>()
  for name, _ in @made { mine.push(@made_cloth(name) else continue) }
  mine
}

// This is none unless the order that's saved under this name would be taken.
fn Ledger.made_cloth(self, name: Str) -> Cloth? {
  if is_in_stock(name) { none } else { tailored(name, try @made.get(name)) }
}

// Whether a cloth that came from the shelf is still there, with the same blocks. It takes no
// search.
pub fn Ledger.holds(self, cloth: Cloth) -> Bool {
  is_in_stock(cloth.name) or (@made.get(cloth.name) is some(choices) and choices.describe(cloth))
}

// A cloth that came from the shelf, with the blocks that it has now. This is none if it has been
// thrown away.
pub fn Ledger.latest(self, cloth: Cloth) -> Cloth? {
  claim if @holds(cloth) { result == cloth }
  claim if result is some(found) { @holds(found) and found.is_version_of(cloth) }

  if @holds(cloth) { return cloth }
  found = try @made_cloth(cloth.name)
  if found.is_version_of(cloth) { found } else { none }
}

// This is none for the last cloth on the shelf.
pub fn Ledger.after(self, cloth: Cloth) -> Cloth? {
  shelf = @shelf()
  shelf.get((try shelf.find(cloth)) + 1)
}

// The cloth that a visit opens with.
pub fn Ledger.last_chosen(self) -> Cloth {
  if @current_made is some(name) and @made_cloth(name) is some(cloth) { return cloth }
  @current.cloth()
}

// Returns false if the cloth has been thrown away.
pub fn Ledger.choose(edit self, cloth: Cloth) -> Bool {
  claim every it: Cloth { @has_same_work(old self, it) }

  if @latest(cloth) is none { return false }
  @current = Stock.from_name(cloth.name) else :tray
  @current_made = if is_in_stock(cloth.name) { none } else { some(cloth.name) }
  true
}

pub const most_made = 12

pub type Refusal = shelf_full | no_border(nearest: Dimensions?)

// Puts a new cloth at the end of the shelf, unless one has already been made with these choices.
pub fn Ledger.order(edit self, choices: Choices) -> Cloth {
  claim if succeeds {
    choices.describe(result) and @holds(result) and can_earn_three_stars(result)
  }

  claim if fails { identical(self, old self) }

  // Nobody is told that no border works when one does, or is refused while the shelf has room.
  claim if fails Refusal.no_border(nearest) {
    not orders.can_be_filled(choices) and nearest == nearest_size(choices)
  }

  claim if old @made.size < most_made and orders.can_be_filled(choices) { succeeds }

  // A new cloth opens bare, and every other is as it was.
  claim if succeeds and not old @holds(result) {
    @best(result) is none and @draft(result) == Border(result)
  }

  claim every it: Cloth {
    @has_same_work(old self, it) and (if old @holds(it) { @holds(it) })
  }

  if @ordered_with(choices) is some(same) { return same }

  // Counting the cloths takes a search for each, so the orders are counted first.
  if @made.size >= most_made and @mine().size >= most_made { fail Refusal.shelf_full }

  // The count may have been damaged, and a new cloth mustn't come by another's work.
  var number = @last_number +% 1
  while @is_taken("made-{number}") { number = number +% 1 }

  cloth = tailored("made-{number}", choices) else fail Refusal.no_border(nearest_size(choices))
  @made[cloth.name] = choices
  @last_number = number
  cloth
}

fn Ledger.ordered_with(self, choices: Choices) -> Cloth? {
  claim if result is some(same) { @made.get(same.name) == choices }

  for name, ordered in @made {
    if ordered == choices and @made_cloth(name) is some(same) { return same }
  }

  none
}

spec fn Ledger.has_same_work(self, before: Ledger, cloth: Cloth) -> Bool {
  @draft(cloth) == before.draft(cloth)
    and @best(cloth) == before.best(cloth)
    and @stars(cloth) == before.stars(cloth)
}

fn Ledger.is_taken(self, name: Str) -> Bool {
  is_in_stock(name) or @made.has(name) or @drafts.has(name) or @best_prints.has(name)
}

// Why a cloth's blocks can't be changed.
pub type Objection =
  | not_mine
  | in_best_print(List<Block>)
  | in_draft(List<Block>)
  | no_border
  | costs_a_star(herd: Count)
  | same_as_another

// Makes one of my cloths offer just these blocks, as if it had been ordered with them.
pub fn Ledger.change_blocks(edit self, cloth: Cloth, blocks: Set<Block>) -> Cloth {
  spec was = old @latest(cloth)
  claim if fails { identical(self, old self) }
  claim if succeeds {
    result.is_version_of(cloth) and result.blocks == blocks and @holds(result)
  }

  // It's the cloth that the shelf will show, unless nothing had to change.
  claim if succeeds and was?.blocks != blocks { @made_cloth(cloth.name) == result }
  claim if was?.blocks == blocks { identical(self, old self) }

  // No laid block is moved or lifted, and no best print or star is lost.
  claim if succeeds {
    was is some(it)
      and @draft(result).lies_as(old @draft(it))
      and @stars(result) >= old @stars(it)
      and if old @best(it) is some(print) {
        @best(result) is some(kept) and kept.border.lies_as(print.border)
      }
  }

  // Every cloth keeps its place, and every other is as it was.
  claim @made.keys() == old @made.keys()
  claim @current == old @current and @current_made == old @current_made
  claim every other: Cloth {
    if other.name != cloth.name {
      @has_same_work(old self, other) and @holds(other) == old @holds(other)
    }
  }

  claim if fails Objection(objection) { (old self).bears_out(objection, cloth, blocks) }

  if is_in_stock(cloth.name) { fail Objection.not_mine }
  before = @latest(cloth) else fail Objection.not_mine
  if before.blocks == blocks { return before }

  // The print comes first, since lifting a block from the draft would then be no use.
  printed = @best(before)?.border.blocks_other_than(blocks) else []
  if not printed.is_empty() { fail Objection.in_best_print(printed) }
  draft = @draft(before)
  laid = draft.blocks_other_than(blocks)
  if not laid.is_empty() { fail Objection.in_draft(laid) }

  choices = Choices { ..@made[cloth.name], blocks }
  after = tailored(cloth.name, choices) else fail Objection.no_border
  proof {
    unticked_blocks_are_not_laid(after, draft, blocks)
    a_draft_comes_through(after, draft)
    if @best(before) is some(print) {
      a_print_comes_through(after, before, @best_prints[cloth.name])
      the_same_blocks_are_judged_alike(from_plan(after, @best_prints[cloth.name]), print.border)
      if @best(after) is some(kept) { prints.only_the_herd_costs_a_star(kept, print) }
    }
  }

  if @stars(after) < @stars(before) { fail Objection.costs_a_star(after.herd) }
  if @ordered_with(choices) is not none { fail Objection.same_as_another }

  @made[cloth.name] = choices

  // A saved side that opened bare mustn't come back because its block is now offered.
  @drafts[cloth.name] = to_plan(draft)
  after
}

// The reason that's given for refusing a change is true.
spec fn Ledger.bears_out(self, objection: Objection, cloth: Cloth, blocks: Set<Block>) -> Bool {
  if is_in_stock(cloth.name) { return objection == :not_mine }
  mine = @latest(cloth) else return objection == :not_mine
  choices = Choices { ..@made[cloth.name], blocks }
  match objection {
    :not_mine => false
    :in_best_print(needed) => @best(mine) is some(print) and lacks(blocks, needed, print.border)
    :in_draft(needed) => lacks(blocks, needed, @draft(mine))
    :no_border => not orders.can_be_filled(choices)
    :costs_a_star(herd) => @best(mine) is some(print)
      and mine.herd <= prints.longest_procession(print.border) < herd
      and tailored(cloth.name, choices)?.herd == herd
    :same_as_another => @ordered_with(choices) is some(other) and other.name != cloth.name
  }
}

spec fn lacks(blocks: Set<Block>, needed: [Block], border: Border) -> Bool {
  not needed.is_empty() and every block in needed { border.uses(block) and not blocks.has(block) }
}

// Its draft and best print go with it. A cloth that's in stock stays.
pub fn Ledger.throw_away(edit self, cloth: Cloth) {
  claim if is_in_stock(cloth.name) { identical(self, old self) } else { @latest(cloth) is none }
  claim every other: Cloth {
    if other.name != cloth.name {
      @has_same_work(old self, other) and @holds(other) == old @holds(other)
    }
  }

  if is_in_stock(cloth.name) or @latest(cloth) is none { return }
  @made.retain((name, _) => name != cloth.name)
  @drafts.retain((name, _) => name != cloth.name)
  @best_prints.retain((name, _) => name != cloth.name)
}

pub fn Ledger.draft(self, cloth: Cloth) -> Border {
  plan = @drafts.get(cloth.name) else return Border.of(cloth, side => opening_side(cloth, side))
  from_plan(cloth, plan)
}

pub fn Ledger.best(self, cloth: Cloth) -> Print? {
  Print.of(from_plan(cloth, try @best_prints.get(cloth.name)))
}

pub fn Ledger.stars(self, cloth: Cloth) -> Stars { @best(cloth)?.stars() else 0 }

// Keeps a border that was made by changing `before`. Returns false if that's no longer the draft,
// or the cloth has been thrown away or given other blocks.
pub fn Ledger.keep_draft(edit self, border: Border, before: Border) -> Bool {
  // It only replaces the draft that it was made from, so nobody erases work that they haven't seen.
  claim result == (old @holds(border.cloth) and old @draft(border.cloth) == before)
  claim if result { @draft(border.cloth) == border } else { identical(self, old self) }
  claim every other: Cloth {
    other.name == border.cloth.name or @draft(other) == old @draft(other)
  }

  claim identical(self, Ledger { ..old self, drafts: @drafts })

  if not @holds(border.cloth) or @draft(border.cloth) != before { return false }
  @drafts[border.cloth.name] = to_plan(border)
  true
}

// The print that a player can go back to from this border.
pub fn Ledger.best_other_than(self, border: Border) -> Print? {
  spec best = @best(border.cloth)
  claim (result is not none) == (best is some(print) and print.border != border)
  claim if result is not none { result == best }

  print = try @best(border.cloth)
  if print.border == border { none } else { print }
}

// Makes a best print's border the draft, in place of `before`. Returns false if that's no longer
// the draft, or the print is no longer the best.
pub fn Ledger.go_back_to(edit self, print: Print, before: Border) -> Bool {
  spec cloth = print.border.cloth
  claim result == (old @holds(cloth) and old @best(cloth) == print and old @draft(cloth) == before)
  claim if result { @draft(cloth) == print.border } else { identical(self, old self) }
  claim every other: Cloth {
    other.name == cloth.name or @draft(other) == old @draft(other)
  }

  // Going back changes no cloth's best print or stars.
  claim every it: Cloth { @best(it) == old @best(it) and @stars(it) == old @stars(it) }

  @best(print.border.cloth) == print and @keep_draft(print.border, before)
}

// A print never replaces a better one, and isn't kept if its cloth has been thrown away or given
// other blocks.
pub fn Ledger.keep_print(edit self, print: Print) {
  spec printed = print.border.cloth
  spec is_kept = old @holds(printed) and print.stars() >= old @stars(printed)
  claim if is_kept { @best(printed) == print } else { identical(self, old self) }
  claim every other: Cloth {
    other.name == printed.name or @best(other) == old @best(other)
  }

  claim identical(self, Ledger { ..old self, best_prints: @best_prints })

  // Nobody loses a star by printing.
  claim @stars(printed) >= old @stars(printed)
  claim every other: Cloth {
    other.name == printed.name or @stars(other) == old @stars(other)
  }

  cloth = print.border.cloth
  if @holds(cloth) and print.stars() >= @stars(cloth) {
    @best_prints[cloth.name] = to_plan(print.border)
  }
}

fn to_plan(border: Border) -> Plan {
  claim from_plan(border.cloth, result) == border

  Side.all.map(side => border.row(side).laid)
}

fn from_plan(cloth: Cloth, plan: [List<Laid>]) -> Border {
  claim never panics
  claim result.cloth == cloth
  claim every side: Side {
    if plan.get(Int(side)) is some(saved) and borders.can_hold(cloth, side, saved) {
      result.row(side).laid == saved
    } else {
      result.row(side).laid.is_empty()
    }
  }

  Border.of(cloth, side => plan.get(Int(side)) else [])
}
