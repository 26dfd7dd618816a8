// What the toolbar's buttons and the keys do.
import widgets/shortcuts
import ../rules/cloths { Side }
import ../rules/hints
import ../rules/prints { earns_three_stars }
import ./press
import ./workshop

pub table Command | label: Str  | tip: Str                             | keys: Str {
  back            | "Back"      | "Slide the block clockwise"          | ""
  forward         | "Forward"   | "Slide the block counterclockwise"   | ""
  flip            | "Flip"      | "Swap the block for its mirror twin" | "f"
  lift            | "Lift"      | "Take the block off the cloth"       | "backspace"
  repeat          | "Repeat"    | "Copy this side to the opposite one" | "r"
  clear           | "Clear"     | "Lift every block on this side"      | "c"
  undo            | "Undo"      | "Take back a move"                   | "mod+z"
  redo            | "Redo"      | "Make that move again"               | "mod+shift+z"
  hint            | "Hint"      | "Lay one block as the master would"  | "h"
  next_side       | "Next side" | "Turn to the next side"              | "s"
  next            | "Next"      | "Choose the next block on this side" | "n"
}

pub live keyed = Command.all.map(id => shortcuts.Command { id, label: id.tip, keys: keys_for(id) })

// The keys that would do something now. The browser keeps all the others.
pub fn possible() -> List<shortcuts.Command<Command>> {
  delete = shortcuts.Command { id: Command.lift, label: Command.lift.tip, keys: "delete" }
  (@keyed + [delete]).filter(it => is_possible(it.id))
}

// A block slides by whichever arrow keys point along its side.
fn keys_for(command: Command) -> Text {
  match command {
    :back => forward_arrow(workshop.bench.side.opposite())
    :forward => forward_arrow(workshop.bench.side)
    else => command.keys
  }
}

table forward_arrow(side: Side) -> Str {
  :bottom => "right"
  :right  => "up"
  :top    => "left"
  :left   => "down"
}

pub fn is_possible(command: Command) -> Bool {
  if press.print is not none { return false }
  match command {
    :back | :forward | :flip | :lift => workshop.bench.chosen is not none
    :repeat | :clear | :next => not workshop.bench.row().laid.is_empty()
    :undo => workshop.history.can_undo()
    :redo => workshop.history.can_redo()
    :hint => not earns_three_stars(workshop.bench.border)
    :next_side => true
  }
}

pub fn run(command: Command) {
  if not is_possible(command) { return }
  bench = workshop.bench
  match command {
    :back => workshop.move_to(bench.slide(false))
    :forward => workshop.move_to(bench.slide(true))
    :flip => workshop.move_to(bench.flip())
    :lift => workshop.move_to(bench.lift())
    :repeat => workshop.move_to(bench.repeat_opposite())
    :clear => workshop.move_to(bench.clear_side())
    :undo => workshop.step_back()
    :redo => workshop.step_forward()
    :hint => workshop.move_to(hints.hinted(bench) else return)
    :next_side => workshop.move_to(bench.turned_to(bench.side.next()))
    :next => workshop.move_to(bench.choose_next())
  }
}
