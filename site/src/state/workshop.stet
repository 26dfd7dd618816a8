// The cloth that's on the table, its history, and the saved work on all the others.
import storage
import extra/undo
import widgets/toasts
import ../rules/benches { Bench, NoRoom }
import ../rules/blocks { Block }
import ../rules/borders { Border }
import ../rules/cloths { Cloth, Stock }
import ../rules/histories
import ../rules/ledgers { Ledger, read_ledger }
import ../rules/orders { Choices }
import ../rules/prints { Print }
import ./press

live saved =
  storage.slot("ledger", Ledger(), from_text: read_ledger, on.outside_change: follow_ledger())

pub live ledger = @saved.value

pub var bench = Bench(@ledger.draft(@ledger.last_chosen()))
pub var history = undo.History<Bench>.new()

pub live cloth = @bench.border.cloth

// The print that "Back to my best print" brings back, whenever that's on offer.
pub live best_on_offer = if press.is_stamping {
  none
} else {
  @ledger.best_other_than(@bench.border)
}

// The table shows just what's saved, and a print on it is of that border.
tested claim @ledger.holds(@cloth) and @bench.border == @ledger.draft(@cloth)
tested claim if press.print is some(print) { print.border == @bench.border }

task resume { spread(@cloth) }

fn follow_ledger() {
  latest = @ledger.latest(@cloth) else return spread(Stock.tray.cloth())
  if latest != @cloth { carry_over(latest) }
  if @ledger.draft(latest) != @bench.border { spread(latest) }
}

// A change of blocks isn't a move, so the table stays as it is.
fn carry_over(changed: Cloth) {
  moved = @bench.on(changed) else return
  @history = histories.carried_over(@history, @bench, changed)
  press.carry_over(moved.border)
  @bench = moved
}

// The choice is saved even if the cloth is on the table, since another tab may have chosen since.
pub fn choose(next: Cloth) {
  _ = @saved.change(it => it.choose(next))
  put_on_table(next)
}

// Puts the cloth that was ordered on the table. It fails with the reason if the order is refused.
pub fn order(choices: Choices) {
  next = @saved.change(it => {
    ordered = it.order(choices)
    _ = it.choose(ordered)
    ordered
  })

  put_on_table(next)
}

// A cloth that's already there is left as it lies, with its history.
fn put_on_table(chosen: Cloth) {
  latest = @ledger.latest(chosen) else return toasts.show("Another tab had thrown that cloth away.")
  if latest != @cloth { spread(latest) }
}

// It fails with the reason if the change is refused.
pub fn change_blocks(mine: Cloth, blocks: Set<Block>) {
  _ = @saved.change(it => it.change_blocks(mine, blocks))
  follow_ledger()
}

pub fn throw_away(unwanted: Cloth) {
  @saved.change(it => it.throw_away(unwanted))
  follow_ledger()
}

// Lays a cloth out afresh, as it was saved.
fn spread(next: Cloth) {
  @bench = Bench(@ledger.draft(next))
  @history.clear()
  press.put_away()
  if @ledger.best(next) is some(print) and print.border == @bench.border { press.show(print) }
}

// Every move and every print is saved through here, before it's put on the table. A tab that has
// been asleep only hears of other tabs' work when it saves, and is then given their border if it
// differs from its own. If `keep` returns false, the player is told that nothing was done.
fn save_work(keep: pure fn(edit Ledger) -> Bool) -> Bool {
  worked_on = @cloth
  if @saved.change(keep) { return true }
  deed = if @ledger.latest(worked_on) is not none {
    "changed this cloth"
  } else {
    "thrown that cloth away"
  }

  toasts.show("Another tab had {deed}, so that move wasn't made.")
  false
}

fn save_draft(border: Border) -> Bool {
  before = @bench.border
  save_work(it => it.keep_draft(border, before))
}

// Makes a move by hand or by Hint. Undo, Redo and going back to the best print don't come through
// here, since they never start the stamping. Choosing a side or a block isn't a step to undo.
pub fn move_to(take next: Bench) {
  is_step = next.border != @bench.border
  if is_step and not save_draft(next.border) { return }
  before = replace(edit @bench, next)
  if not is_step { return }
  @history.record(before)

  // Only the move that closes a border stamps it, so that a closed one can be adjusted in peace.
  if not before.border.closes() { stamp() }
}

// This move closes the border, but its print has already been stamped and kept.
pub fn go_back_to_best() {
  print = @best_on_offer else return
  before = @bench.border
  if not save_work(it => it.go_back_to(print, before)) { return }
  @history.record(replace(edit @bench, Bench(print.border)))
  press.show(print)
}

// Does nothing unless the border closes.
pub fn stamp() {
  print = Print.of(@bench.border) else return
  is_allowed = save_work(it => {
    it.keep_print(print)
    it.holds(print.border.cloth)
  })

  // A missed move doesn't bar a print, but saving has then brought the newer border to the table.
  if is_allowed and print.border == @bench.border { press.start(print) }
}

pub fn add(block: Block) {
  move_to(@bench.add(block) catch no_room { return refuse(no_room) })
}

pub fn refuse(no_room: NoRoom) {
  NoRoom { block, side, bare } = no_room
  toasts.show(
    "That block is {block.length} long, and the {side.name} side has {bare} to spare.",
    duration: 3s,
  )
}

pub fn step_back() {
  var next = @bench, stepped = copy @history
  if stepped.undo(edit next) { step_to(next, stepped) }
}

pub fn step_forward() {
  var next = @bench, stepped = copy @history
  if stepped.redo(edit next) { step_to(next, stepped) }
}

// The history outlasts a step that's refused, if all that this tab missed was a change of blocks.
fn step_to(take next: Bench, take stepped: undo.History<Bench>) {
  if not save_draft(next.border) { return }
  @bench = next
  @history = stepped
}
