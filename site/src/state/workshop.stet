// The cloth that's on the table, and its history.
import extra/undo
import widgets/toasts
import ../rules/benches { Bench, NoRoom }
import ../rules/blocks { Block }
import ../rules/borders { Border }
import ../rules/cloths { opening_side }
import ../rules/prints { Print }
import ./press

pub var bench = Bench(Border.of(:tray, side => opening_side(:tray, side)))
pub var history = undo.History<Bench>.new()

pub live cloth = @bench.border.cloth

// Every move comes through here. Choosing a side or a block isn't a step to undo.
pub fn move_to(take next: Bench) {
  if next.border != @bench.border { @history.record(@bench) }

  // Only the move that closes a border stamps it, so that a closed one can be adjusted in peace.
  was_open = not @bench.border.closes()
  @bench = next
  if was_open { stamp() }
}

// Does nothing unless the border closes.
pub fn stamp() {
  print = Print.of(@bench.border) else return
  press.start(print)
}

pub fn add(block: Block) {
  move_to(@bench.add(block) catch no_room { return refuse(no_room) })
}

pub fn refuse(no_room: NoRoom) {
  NoRoom { block, side, bare } = no_room
  toasts.show(
    "That block is {block.length} long, and the {side.name} side has {bare} to spare.",
    duration: 3s,
  )
}

pub fn step_back() { @history.undo(edit @bench) }

pub fn step_forward() { @history.redo(edit @bench) }
