// The cloths on offer, each shown with the best print that's been made of it.
import icons { Icon }
import widgets/dialog
import ../paint/scenes { Scene }
import ../rules/benches { Bench }
import ../rules/cloths { Cloth, Stock, is_in_stock }
import ../state/panels
import ../state/workshop
import ./change_form { ChangeForm }
import ./dialogs { TitledDialog }
import ./order_form { OrderForm }
import ./picture { Picture }
import ./stars { Stars }

const swatch_pixels = 420.0

pub view Shelf() {
  <button on.click={panels.open(:shelf)}><Icon name={icons.layout_grid}/>"Cloths"</button>
  if panels.shown == :shelf { <OpenShelf/> }
  if panels.shown == :form { <OrderForm/> }
}

view OpenShelf() {
  // Its form stays open if another tab throws the cloth away, so that it can say so.
  var changing: Cloth? = none

  <TitledDialog
    class="shelf"
    aria-label="Choose a cloth"
    heading="Choose a cloth"
    on.close={panels.close()}
  >
    <div class="swatches">
      for cloth in workshop.ledger.shelf() key cloth.name {
        <div>
          <Swatch cloth={cloth}/>
          if not is_in_stock(cloth.name) {
            <div class="upkeep">
              <ChangeBlocks cloth={cloth} on.open={@changing = cloth}/>
              <ThrowAway cloth={cloth}/>
            </div>
          }
        </div>
      }
    </div>
    <footer>
      <button class="primary" on.click={panels.open(:form)}>
        <Icon name={icons.ruler}/>"Made to measure"
      </button>
    </footer>
  </TitledDialog>
  if @changing is some(cloth) { <ChangeForm cloth={cloth} on.close={@changing = none}/> }
}

view Swatch(cloth: Cloth) {
  <button
    class="plain swatch-{Stock.from_name(cloth.name)?.name else "mine"}"
    aria-current={cloth == workshop.cloth}
    on.click={
      workshop.choose(cloth)
      panels.close()
    }
  >
    <Picture scene={swatch_scene(cloth)} aria-hidden="true"/>
    <b>{cloth.label}</b>
    <small>"{cloth.width} × {cloth.height}" <Stars count={workshop.ledger.stars(cloth)}/></small>
  </button>
}

view ChangeBlocks(cloth: Cloth, on.open) {
  <button
    class="ghost small"
    aria-label="Change the blocks on my {cloth.width} by {cloth.height} cloth"
    on.click={on.open()}
  >
    "Change the blocks"
  </button>
}

view ThrowAway(cloth: Cloth) {
  <button
    class="ghost small"
    aria-label="Throw away my {cloth.width} by {cloth.height} cloth"
    on.click={
      is_sure = await dialog.confirm(
        "Throw away your {cloth.width} by {cloth.height} cloth?",
        detail: "Its border, its best print and its stars go with it, and can't be brought back.",
        accept: "Throw it away",
        decline: "Keep it",
        is_destructive: true,
      )

      if is_sure { workshop.throw_away(cloth) }
    }
  >
    <Icon name={icons.trash_2}/>"Throw away"
  </button>
}

fn swatch_scene(cloth: Cloth) -> Scene {
  match workshop.ledger.best(cloth) {
    some(print) => :print(print, print.last_beat(), swatch_pixels)
    none => :bench(Bench(workshop.ledger.draft(cloth)), swatch_pixels)
  }
}
