// What takes the tray's place once the border closes.
import browser
import codec
import icons { Icon }
import widgets/toasts
import ../paint/scenes
import ../rules/advice
import ../rules/prints { Print }
import ../state/panels
import ../state/press
import ../state/workshop

const picture_pixels = 2400.0

pub view Outcome(print: Print) {
  <section class="outcome" aria-label="The print">
    <div role="status">
      if press.is_stamping {
        <h2>"The vine meets itself!"</h2>
        <p>"Stamping {print.impressions().size} blocks…"</p>
      } else {
        <Stars count={print.stars()}/>
        <p>{advice.review(print.border)}</p>
      }
    </div>
    <div class="row">
      if press.is_stamping {
        <button on.click={press.finish()}>"Skip to the end"</button>
      } else {
        <button class="primary" on.click={go_to_next()}>"Next cloth"</button>
        <button on.click={press.put_away()}>"Rework the border"</button>
        <button on.click={download(print)}>
          <Icon name={icons.download}/>"Save a picture"
        </button>
      }
    </div>
  </section>
}

fn go_to_next() {
  workshop.choose(workshop.ledger.after(workshop.cloth) else return panels.open(:form))
}

pub view BackToBest() {
  if workshop.best_on_offer is not none {
    <button class="back-to-best" on.click={workshop.go_back_to_best()}>
      <Icon name={icons.rotate_ccw}/>"Back to my best print"
    </button>
  }
}

fn download(print: Print) {
  canvas = document.create_element("canvas")
  scenes.paint(canvas, :print(print, print.last_beat(), picture_pixels))
  picture =
    to_png(canvas) else return toasts.show("This browser couldn't make the picture.", kind: :error)
  Files.download(Files.from_bytes("{print.border.cloth.name}-cloth.png", "image/png", picture))
}

// Chromium only encodes a blob in its idle time, which can take many seconds on a busy machine. A
// data address is made at once, and a link gives its text.
fn to_png(canvas: HTMLCanvasElement) -> List<u8>? {
  link = document.create_element("a")
  link.href = canvas.to_data_url("image/png")
  address = link.href
  codec.from_base64(try address.strip_prefix("data:image/png;base64,"))
}

pub view Stars(count: Int) {
  <span class="stars" role="img" aria-label="{count} of 3 stars">
    for star in 0..3 {
      <span class.earned={star < count}><Icon name={icons.star}/></span>
    }
  </span>
}
