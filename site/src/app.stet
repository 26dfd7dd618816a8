// A puzzle in which the player fits a block printer's border around a tablecloth.
import widgets/shortcuts
import widgets/toasts
import widgets/tooltips
import ./state/commands
import ./state/hand
import ./views/cloth { Spread }
import ./views/order { Order }
import ./views/toolbar { Toolbar }
import ./views/tray { Carried, Tray }

var listener = shortcuts.Listener()

fn press(event: KeyEvent) {
  if event.key == "Escape" { hand.cancel() }
  if @listener.press(event, commands.keyed) is some(command) { commands.run(command) }
}

view Page() {
  <main class="dark" on.keydown={press(event)}>
    <header>
      <h1>"Elephants " <span>"Around the Corner"</span></h1>
    </header>
    <div class="table"><Spread/></div>
    <Order border={hand.preview.border}/>
    <Tray/>
    <Toolbar/>
    <Carried/>
    <toasts.ToastList/>
    <tooltips.Tooltips/>
  </main>
}
