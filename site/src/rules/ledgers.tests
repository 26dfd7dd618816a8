import ./benches { Bench }
import ./borders { known_border }
import ./prints
import ./samples {
  begun, choices, finest_print, lesser_border, nth_choices, own_border, print_of, red_and,
  red_choices, red_print, tea, tray,
}

test "a draft comes back from JSON as it was" {
  border = known_border(each(Stock.all))
  var ledger = Ledger {}
  expect ledger.keep_draft(border, ledger.draft(border.cloth))
  expect read_ledger(json.encode(ledger))?.draft(border.cloth) == border
}

test "a cloth keeps the stars of its best print" {
  perfect = known_border(:tray)
  flawed = Bench(perfect).choose_at(:top, 6).flip().border
  var ledger = Ledger {}
  for (border, stars) in [(flawed, 2), (perfect, 3), (flawed, 3)] {
    ledger.keep_print(print_of(border))
    expect ledger.stars(tray) == stars and ledger.stars(tea) == 0
  }
}

test "a draft goes back to the best print, but not to one that has since been replaced" {
  (first, second) = (print_of(known_border(:tray)), print_of(own_border()))
  draft = lesser_border()
  var ledger = Ledger {}
  expect ledger.keep_draft(draft, ledger.draft(tray)) and ledger.best_other_than(draft) is none
  for print in [first, second] { ledger.keep_print(print) }
  expect ledger.best_other_than(draft) == second
  expect not ledger.go_back_to(first, draft) and ledger.draft(tray) == draft
  expect ledger.go_back_to(second, draft) and ledger.draft(tray) == own_border()
  expect ledger.best(tray) == second and ledger.best_other_than(own_border()) is none
}

test "a damaged plan earns nothing, and can still be opened" (stock: Stock, plan: Plan) {
  cloth = stock.cloth()
  var ledger = Ledger {}
  ledger.drafts[cloth.name] = plan
  ledger.best_prints[cloth.name] = plan
  expect ledger.stars(cloth) == 0 and ledger.draft(cloth).cloth == cloth
}

test "a saved side is left bare if it has a block that its cloth doesn't offer" {
  side = each(Side.all)
  var plan = to_plan(known_border(:tray))

  // These two have the length and the lanes of the two elephants that they replace.
  plan[Int(side)][2] = Laid { block: :mother, at: 6 }
  plan[Int(side)][3] = Laid { block: :poppy, at: 14 }
  var ledger = Ledger {}
  ledger.drafts["tray"] = plan
  ledger.best_prints["tray"] = plan
  expect ledger.stars(tray) == 0
  expect ledger.draft(tray) == Bench(known_border(:tray)).turned_to(side).clear_side().border
}

// Every cloth has its known border as its draft and as its best print.
fn full_ledger() -> Ledger {
  var ledger = Ledger { current: :wedding }
  for stock in Stock.all {
    expect ledger.keep_draft(known_border(stock), ledger.draft(stock.cloth()))
    ledger.keep_print(print_of(known_border(stock)))
  }

  ledger
}

// Whether one of these places in some JSON is inside the other.
fn overlap(one: [Str], other: [Str]) -> Bool {
  shared = min(one.size, other.size)
  one[..shared] == other[..shared]
}

type Book = drafts | best_prints
type Field = block | at | is_flipped

test "whatever is written over one part of the saved text, the other parts are still read" (
  book: Book,
  damaged: Stock,
  damaged_side: Side,
  field: Field,
  junk: json.Sample,
) {
  indexes = ["0", "1", "2", "3"]
  deepest = [book.name, damaged.name, indexes[Int(damaged_side)], "0", field.name]
  for depth in 0..=deepest.size {
    path: List<Str> = if depth == 0 { ["current"] } else { deepest[..depth] }
    var tree = json.parse(json.encode(full_ledger())).tree()
    expect tree.put_at(path, junk.tree())
    found = read_ledger(tree.json()) else Ledger()
    expect overlap(path, ["current"]) or found.last_chosen() == Stock.wedding.cloth()
    for stock in Stock.all {
      (cloth, known) = (stock.cloth(), known_border(stock))
      expect overlap(path, ["best_prints", cloth.name]) or found.best(cloth)?.border == known
      for side in Side.all {
        expect overlap(path, ["drafts", cloth.name, indexes[Int(side)]])
          or found.draft(cloth).row(side) == known.row(side)
      }
    }
  }
}

test "a save from before cloths were made to measure opens as it was" {
  ledger = read_ledger(
    `{"current":"tea","drafts":{"tea":[[{"block":"tendril","at":3,"is_flipped":true}],[],[],[]]},"best_prints":{}}`
  ) else panic("it's JSON")
  expect ledger.last_chosen() == tea and ledger.shelf().size == 8
  expect ledger.draft(tea).row(:bottom).laid == [Laid { block: :tendril, at: 3, is_flipped: true }]
}

fn with_sprig(cloth: Cloth) -> Border { Bench(Border(cloth)).add(:sprig).border }

// Each of these cloths has a sprig laid on it and a three-star print, and the last is chosen.
fn ledger_of(count: Int) -> Ledger {
  var ledger = Ledger()
  for n in 0..count {
    cloth = ledger.order(nth_choices(n))
    expect ledger.keep_draft(with_sprig(cloth), Border(cloth)) and ledger.choose(cloth)
    ledger.keep_print(finest_print(cloth))
  }

  ledger
}

fn has_its_work(ledger: Ledger, cloth: Cloth) -> Bool {
  ledger.draft(cloth) == with_sprig(cloth) and ledger.stars(cloth) == 3
}

test "a thirteenth cloth is refused, but an order for one of the twelve opens it" {
  var ledger = ledger_of(12)
  before = ledger
  expect ledger.order(nth_choices(12)) fails Refusal.shelf_full
  expect ledger.order(Choices { ..nth_choices(2), colors: :tea }) fails Refusal.shelf_full
  third = ledger.order(choices(32, 30, 1, [:sprig, :tendril, :marigold, :elephant]))
  expect third == before.shelf()[10] and has_its_work(ledger, third) and ledger == before
}

test "a cloth that's thrown away and ordered again is a new one, at the end of the shelf" {
  var ledger = ledger_of(12)
  thrown = ledger.shelf()[each(10, 19)]
  others = ledger.shelf().filter(it => it != thrown)
  ledger.throw_away(thrown)
  expect ledger.shelf() == others and others[8..].all(it => has_its_work(ledger, it))
  again = ledger.order(nth_choices(thrown.width - 30))
  expect ledger.shelf() == others + [again] and ledger.after(others[18]) == again
  expect ledger.draft(again) == Border(again) and ledger.stars(again) == 0

  // A tab that still has the old one can do nothing with it.
  before = ledger
  expect not ledger.choose(thrown) and not ledger.keep_draft(with_sprig(thrown), Border(thrown))
  ledger.keep_print(finest_print(thrown))
  ledger.throw_away(thrown)
  expect ledger == before
}

test "a cloth that's given the curl keeps its draft, and counts as ordered with it" {
  var ledger = Ledger()
  red = ledger.order(red_choices([]))
  expect ledger.keep_draft(begun(red), Border(red))
  curled = ledger.change_blocks(red, red_and([:curl]))
  expect curled.offered() == [:elephant, :marigold, :tendril, :curl, :sprig]
  expect ledger.shelf()[8..] == [curled] and ledger.draft(curled) == begun(curled)
  expect ledger.order(red_choices([:curl])) == curled
  tenth = ledger.order(red_choices([]))
  expect ledger.shelf()[8..] == [curled, tenth] and ledger.draft(tenth) == Border(tenth)
}

test "a change of blocks is refused with the reason, and then changes nothing" {
  var ledger = Ledger()
  red = ledger.order(red_choices([]))
  bare = ledger.order(red_choices([:curl]))
  expect ledger.keep_draft(Bench(Border(red)).turned_to(:left).add(:sprig).border, Border(red))
  ledger.keep_print(red_print(red))
  before = ledger

  expect ledger.change_blocks(tray, red_and([:curl])) fails Objection.not_mine
  expect ledger.change_blocks(red, Set.of([:marigold])) fails Objection.in_best_print([
    :elephant, :tendril,
  ])
  expect ledger.change_blocks(red, Set.of([
    :elephant, :marigold, :tendril,
  ])) fails Objection.in_draft([:sprig])
  expect ledger.change_blocks(bare, Set.of([:marigold, :sprig])) fails Objection.no_border
  expect ledger.change_blocks(bare, Set()) fails Objection.no_border
  expect ledger.change_blocks(red, red_and([:mother])) fails Objection.costs_a_star(16)
  expect ledger.change_blocks(red, red_and([:curl])) fails Objection.same_as_another
  expect ledger.change_blocks(red, red_and([])) == red and ledger == before
}

test "the customer asks for as many elephants as the new blocks allow, unless that costs a star" {
  var ledger = Ledger()
  richer = ledger.change_blocks(ledger.order(red_choices([])), red_and([:mother]))
  ledger.keep_print(red_print(richer))
  expect richer.herd == 16 and ledger.stars(richer) == 2
  richest = ledger.change_blocks(richer, Set.of(Block.all))
  expect richest.herd > 16 and ledger.stars(richest) == 2
  red = ledger.change_blocks(richest, red_and([]))
  expect red.herd == 12 and ledger.best(red) == red_print(red) and ledger.stars(red) == 3
}

test "a two-star print keeps the star for its elephants too" {
  var ledger = Ledger()
  red = ledger.order(red_choices([]))

  // Leaves take the place of the two marigolds at one corner.
  opened = Bench(red_print(red).border).choose_at(:bottom, 0).lift().choose_at(:bottom, 4).lift()
  ledger.keep_print(print_of(opened.add(:tendril).flip().add(:sprig).add(:sprig).border))
  expect ledger.stars(red) == 2
  expect ledger.change_blocks(red, red_and([:mother])) fails Objection.costs_a_star(16)
}

test "a saved side that opened bare stays bare when its block is ticked" {
  var ledger = Ledger()
  red = ledger.order(red_choices([]))
  ledger.drafts[red.name] = [[Laid { block: :curl, at: 3 }]]
  curled = ledger.change_blocks(red, red_and([:curl]))
  expect ledger.draft(curled) == Border(curled)
}

test "a cloth as it was before a change takes no work, but can be chosen, changed or thrown away" {
  var ledger = Ledger()
  red = ledger.order(red_choices([]))
  curled = ledger.change_blocks(red, red_and([:curl]))
  before = ledger
  ledger.keep_print(red_print(red))
  expect not ledger.keep_draft(begun(red), Border(red)) and ledger == before
  expect ledger.choose(red) and ledger.last_chosen() == curled
  expect ledger.change_blocks(red, red_and([])) == red and ledger.latest(curled) == red
  ledger.throw_away(curled)
  expect ledger.shelf().size == 8
  expect ledger.change_blocks(red, red_and([:curl])) fails Objection.not_mine
}

type Deed =
  | order(u8)
  | throw_away(u8)
  | lay(u8)
  | print(u8)
  | choose(u8)
  | toggle(u8, Block)
  | reload

// What the plain model knows of one cloth.
data Shelved { cloth: Cloth, draft: Border, printed: Border? = none, stars: Int = 0 }

// The cloth and its work with one block ticked or unticked. This is none if that would be refused.
fn Shelved.toggled(self, block: Block, shelf: [Shelved]) -> Shelved? {
  blocks = Block.all.filter(it => @cloth.offers(it) != (it == block))
  cloth = try tailored(@cloth.name, choices(@cloth.width, 30, 1, blocks))
  if shelf[8..].any(it => it.cloth.width == cloth.width and it.cloth.offered() == blocks) {
    return none
  }

  for border in [@draft, @printed else @draft] {
    if Side.all.any(side => border.row(side).laid.any(it => it.block == block)) { return none }
  }

  printed = @printed.map(border => Border.of(cloth, side => border.row(side).laid))
  if printed is some(border) and not prints.earns_three_stars(border) { return none }
  Shelved { cloth, draft: Border.of(cloth, side => @draft.row(side).laid), printed, stars: @stars }
}

test "the shelf agrees with a plain list" (deeds: List<Deed>) {
  set_time_limit(3m)
  var ledger = Ledger(), chosen = tray
  var model = ledger.shelf().map(cloth => Shelved { cloth, draft: ledger.draft(cloth) })
  for deed in deeds {
    match deed {
      :order(n) => {
        wanted = nth_choices(Int(n) % 4)
        cloth = ledger.order(wanted)
        if not model[8..].any(it => wanted.describe(it.cloth)) {
          model.push(Shelved { cloth, draft: Border(cloth) })
        }
      }
      :throw_away(n) => {
        at = model.size - 1 - Int(n) % model.size
        ledger.throw_away(model[at].cloth)
        if at >= 8 and model.remove(at).cloth == chosen { chosen = tray }
      }
      :lay(n) => {
        edit it = model[model.size - 1 - Int(n) % model.size]
        expect ledger.keep_draft(finest_print(it.cloth).border, it.draft)
        it.draft = finest_print(it.cloth).border
      }
      :print(n) => {
        edit it = model[model.size - 1 - Int(n) % model.size]
        ledger.keep_print(finest_print(it.cloth))
        it.printed = finest_print(it.cloth).border
        it.stars = 3
      }
      :choose(n) => {
        chosen = model[model.size - 1 - Int(n) % model.size].cloth
        expect ledger.choose(chosen)
      }
      :toggle(n, block) => {
        if model.size == 8 { continue }
        at = 8 + Int(n) % (model.size - 8)
        cloth = model[at].cloth
        expected = model[at].toggled(block, model)
        blocks = Set.of(Block.all.filter(it => cloth.offers(it) != (it == block)))
        changed: Cloth? = some(ledger.change_blocks(cloth, blocks)) catch _ { none }
        expect changed == expected?.cloth
        model[at] = expected else continue
        if chosen == cloth { chosen = model[at].cloth }
      }
      :reload => ledger = read_ledger(json.encode(ledger)) else panic("it's JSON")
    }
  }

  expect ledger.last_chosen() == chosen
  expect model == ledger.shelf().map(cloth => Shelved {
    cloth,
    draft: ledger.draft(cloth),
    printed: ledger.best(cloth)?.border,
    stars: ledger.stars(cloth),
  })
}

test "a saved cloth that would be refused is left off the shelf, and takes up no room" {
  (sound, damaged) = each(
    (`"width":41`, `"width":49`),
    (`"width":41`, `"width":46`),
    (`"width":41`, `"width":40.5`),
    (`41,"height":30},"gaps":1`, `41,"height":30},"gaps":3`),
    (`41,"height":30},"gaps":1,"blocks":["elephant"`, `41,"height":30},"gaps":1,"blocks":["calf"`),
    (`41,"height":30},"gaps":1,"blocks":["elephant"`, `41,"height":30},"gaps":1,"blocks":["yak"`),
    (`"made-12":{"size"`, `"tea":{"size"`),
  )

  whole = ledger_of(12)
  var ledger = read_ledger(json.encode(whole).replace(sound, damaged)) else panic("it's JSON")
  expect ledger.shelf() == whole.shelf()[..19] and ledger.last_chosen() == tray
  fresh = ledger.order(nth_choices(11))
  expect ledger.draft(fresh) == Border(fresh) and ledger.stars(fresh) == 0
  expect whole.shelf()[8..19].all(it => has_its_work(ledger, it))
}

test "a count that can go no higher starts again, and passes over the names in use" {
  var ledger = ledger_of(2)
  ledger.last_number = u32.max_value()
  expect [ledger.order(nth_choices(2)).name, ledger.order(nth_choices(3)).name]
    == ["made-0", "made-3"]
}

test "whatever is written over a saved cloth or the count, the other cloths keep their work" (
  junk: json.Sample,
) {
  set_time_limit(3m)
  whole = ledger_of(3)
  paths: List<List<Str>> = [
    ["last_number"], ["current_made"], ["made", "made-2"], ["made", "made-2", "size", "width"],
    ["made", "made-2", "gaps"], ["made", "made-2", "blocks"], ["made", "made-2", "colors"],
  ]

  for path in paths {
    var tree = json.parse(json.encode(whole)).tree()
    expect tree.put_at(path, junk.tree())
    var found = read_ledger(tree.json()) else Ledger()
    fresh = found.order(nth_choices(5))
    expect found.draft(fresh) == Border(fresh) and found.stars(fresh) == 0
    shelf = found.shelf()
    expect whole.mine()
      .all(it => overlap(path, ["made", it.name]) or (shelf.has(it) and has_its_work(found, it)))
  }
}
