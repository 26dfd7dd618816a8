// The cloths on offer, each shown with the best print that's been made of it.
import browser
import icons { Icon }
import widgets/dialog
import ../paint/scenes
import ../rules/benches { Bench }
import ../rules/cloths { Cloth, Stock }
import ../state/workshop
import ./outcome { Stars }

const swatch_pixels = 420.0

pub view Shelf() {
  var is_open = false

  <button on.click={@is_open = true}><Icon name={icons.layout_grid}/>"Cloths"</button>
  if @is_open {
    <dialog.Dialog class="shelf" aria-label="Choose a cloth" on.close={@is_open = false}>
      <header class="row">
        <h2>"Choose a cloth"</h2>
        <button class="ghost end" on.click={@is_open = false}>"Close"</button>
      </header>
      <div class="swatches">
        for cloth in Stock.all.map(it => it.cloth()) key cloth.name {
          <Swatch
            cloth={cloth}
            on.choose={
              workshop.choose(cloth)
              @is_open = false
            }
          />
        }
      </div>
    </dialog.Dialog>
  }
}

view Swatch(cloth: Cloth, on.choose) {
  <button
    class="plain swatch-{cloth.colors.name}"
    aria-current={cloth == workshop.cloth}
    on.click={on.choose()}
  >
    <canvas aria-hidden="true" on.mount={paint_swatch(element, cloth)}></canvas>
    <b>{cloth.label}</b>
    <small>"{cloth.width} × {cloth.height}" <Stars count={workshop.ledger.stars(cloth)}/></small>
  </button>
}

fn paint_swatch(canvas: HTMLCanvasElement, cloth: Cloth) {
  match workshop.ledger.best(cloth) {
    some(print) => scenes.paint_print(canvas, swatch_pixels, print, print.beats())
    none => scenes.paint_bench(canvas, swatch_pixels, Bench(workshop.ledger.draft(cloth)))
  }
}
