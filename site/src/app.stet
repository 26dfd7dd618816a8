// A puzzle in which the player fits a block printer's border around a tablecloth.
import icons { Icon }
import widgets/dialog
import widgets/shortcuts
import widgets/toasts
import widgets/tooltips
import ./paint/scenes
import ./state/commands
import ./state/hand
import ./state/press
import ./state/sound
import ./views/cloth { Spread }
import ./views/download
import ./views/help { Help }
import ./views/outcome { BackToBest, Outcome }
import ./views/picture { Picture }
import ./views/shelf { Shelf }
import ./views/toolbar { Toolbar }
import ./views/tray { Carried, Tray }
import ./views/wishes { Wishes }

// Nothing is painted in a way that wouldn't be kept up to date, apart from a picture to download.
claim never uses scenes.paint except [Picture, download.save_picture]

var listener = shortcuts.Listener()

fn hear_key(event: KeyEvent) {
  if event.key == "Escape" { hand.cancel() }
  if @listener.press(event, commands.possible()) is some(command) { commands.run(command) }
}

view Page() {
  <main class="dark" on.keydown={hear_key(event)}>
    <header>
      <h1>"Elephants " <span>"Around the Corner"</span></h1>
      <div class="row"><Shelf/><Help/><SoundSwitch/></div>
    </header>
    <div class="table"><Spread/></div>
    <Wishes border={hand.preview.border}/>
    if press.print is some(print) { <Outcome print={print}/> } else { <Tray/> }
    <BackToBest/>
    <Toolbar/>
    <Carried/>
    <dialog.ConfirmDialog/>
    <toasts.ToastList/>
    <tooltips.Tooltips/>
  </main>
}

view SoundSwitch() {
  <button
    class="icon"
    aria-label={if sound.is_on { "Mute" } else { "Unmute" }}
    on.click={sound.toggle()}
  >
    if sound.is_on { <Icon name={icons.volume_2}/> } else { <Icon name={icons.volume_x}/> }
  </button>
}
