// What takes the tray's place once the border closes.
import icons { Icon }
import ../rules/advice
import ../rules/prints { Print }
import ../state/panels
import ../state/press
import ../state/workshop
import ./download
import ./stars { Stars }

pub view Outcome(print: Print) {
  <section class="outcome" aria-label="The print">
    <div role="status">
      if press.is_stamping {
        <h2>"The vine meets itself!"</h2>
        <p>"Stamping {print.impressions().size} blocks…"</p>
      } else {
        <Stars count={print.stars()}/>
        <p>{advice.review(print.border)}</p>
      }
    </div>
    <div class="row">
      if press.is_stamping {
        <button on.click={press.finish()}>"Skip to the end"</button>
      } else {
        <button class="primary" on.click={go_to_next()}>"Next cloth"</button>
        <button on.click={press.put_away()}>"Rework the border"</button>
        <button on.click={download.save_picture(print)}>
          <Icon name={icons.download}/>"Save a picture"
        </button>
      }
    </div>
  </section>
}

fn go_to_next() {
  workshop.choose(workshop.ledger.after(workshop.cloth) else return panels.open(:form))
}

pub view BackToBest() {
  if workshop.best_on_offer is not none {
    <button class="back-to-best" on.click={workshop.go_back_to_best()}>
      <Icon name={icons.rotate_ccw}/>"Back to my best print"
    </button>
  }
}
