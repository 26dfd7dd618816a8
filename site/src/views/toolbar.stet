import icons { Icon }
import ../state/commands { Command }
import ../state/workshop

pub view Toolbar() {
  <div class="toolbar along-{workshop.bench.side.name}">
    <div role="group" aria-label="The chosen block">
      <Tool command={:back}><Icon name={icons.arrow_left}/></Tool>
      <Tool command={:forward}><Icon name={icons.arrow_right}/></Tool>
      <Tool command={:flip}><Icon name={icons.flip_vertical_2}/></Tool>
      <Tool command={:lift}><Icon name={icons.x}/></Tool>
    </div>
    <div role="group" aria-label="This side">
      <Tool command={:repeat}><Icon name={icons.repeat_2}/></Tool>
      <Tool command={:clear}><Icon name={icons.eraser}/></Tool>
    </div>
    <div role="group" aria-label="Moves">
      <Tool command={:undo}><Icon name={icons.undo_2}/></Tool>
      <Tool command={:redo}><Icon name={icons.redo_2}/></Tool>
      <Tool command={:hint}><Icon name={icons.lightbulb}/></Tool>
    </div>
  </div>
}

view Tool(command: Command, children: view()) {
  <button
    class="ghost tool-{command.name}"
    data-tip={command.tip}
    disabled={not commands.is_possible(command)}
    on.click={commands.run(command)}
  >
    children()
    {command.label}
  </button>
}
